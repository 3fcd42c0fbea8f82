// Finds each paddock's weakest point, and says whether the paddock passes.
import ./circuit as circuits { Circuit, Cow }
import ./farm { Farm, Ground, Paddock }
import ./supply
import ./wiring

// What a cow feels at a spot, in whole volts. `along` is 0 at the run's start, and 1 at its end.
pub data Shock { volts: Int, run: Size, along: F64 }

// A paddock's weakest points, which needn't be the same in wet and dry ground.
pub data Finding { wet: Shock, dry: Shock, passes: Bool }

pub data Survey { wet: Circuit, dry: Circuit, findings: List<Finding> }

pub fn Survey.circuit(self, ground: Ground) -> read Circuit {
  match ground {
    :wet => @wet
    :dry => @dry
  }
}

// Fails with a `wiring.Refusal` if the wiring has a join.
pub fn of(farm: Farm) -> Survey {
  claim succeeds == wiring.has_no_join(farm)
  claim if succeeds {
    identical(result.wet, circuits.solve(farm, supply.trace(farm), :wet))
      and identical(result.dry, circuits.solve(farm, supply.trace(farm), :dry))
  }

  claim if succeeds {
    result.findings.size == farm.paddocks.size and every i, paddock in farm.paddocks {
      is_verdict(result.findings[i], farm, paddock, result.wet, result.dry)
    }
  }

  // Nobody is told to trust a paddock that has a stretch of wire with no power.
  claim if succeeds {
    every i, paddock in farm.paddocks {
      if result.findings[i].passes {
        every run in paddock.runs {
          farm.runs.get(run) is some(wire) and supply.is_powered(farm, wire.ends.from)
        }
      }
    }
  }

  wiring.check(farm)
  supplies = supply.trace(farm)
  wet = circuits.solve(farm, supplies, :wet)
  dry = circuits.solve(farm, supplies, :dry)
  findings = farm.paddocks.map(paddock => assess(farm, paddock, wet, dry))
  Survey { wet, dry, findings }
}

// The rule for passing. The shocks that are shown are the paddock's weakest in each ground, and it
// passes just when both of them meet the target.
spec fn is_verdict(
  finding: Finding,
  farm: Farm,
  paddock: Paddock,
  wet: Circuit,
  dry: Circuit,
) -> Bool {
  is_weakest(finding.wet, farm, paddock, wet, :wet)
    and is_weakest(finding.dry, farm, paddock, dry, :dry)
    and finding.passes
      == (finding.wet.volts >= farm.target_volts and finding.dry.volts >= farm.target_volts)
}

// Says that the shock is from one of the paddock's runs, and that none of them has a lower one.
spec fn is_weakest(
  shock: Shock,
  farm: Farm,
  paddock: Paddock,
  circuit: Circuit,
  ground: Ground,
) -> Bool {
  cow = Cow { body_ohms: farm.cow_ohms, footing_ohms: paddock.footing.on(ground) }
  paddock.runs.has(shock.run)
    and identical(shock, weakest_on_run(circuit, shock.run, cow))
    and every run in paddock.runs { shock.volts <= weakest_on_run(circuit, run, cow).volts }
}

fn assess(farm: Farm, paddock: Paddock, wet: Circuit, dry: Circuit) -> Finding {
  claim is_verdict(result, farm, paddock, wet, dry)
  claim if result.passes {
    every run in paddock.runs { wet.is_live(run) }
  }

  in_wet = weakest_in_paddock(wet, paddock, Cow {
    body_ohms: farm.cow_ohms,
    footing_ohms: paddock.footing.wet,
  })

  in_dry = weakest_in_paddock(dry, paddock, Cow {
    body_ohms: farm.cow_ohms,
    footing_ohms: paddock.footing.dry,
  })

  Finding { wet: in_wet, dry: in_dry, passes: min(in_wet.volts, in_dry.volts) >= farm.target_volts }
}

fn weakest_in_paddock(circuit: Circuit, paddock: Paddock, cow: Cow) -> Shock {
  claim every run in paddock.runs { result.volts <= weakest_on_run(circuit, run, cow).volts }
  claim paddock.runs.has(result.run) and identical(result, weakest_on_run(circuit, result.run, cow))

  shocks = paddock.runs.map(run => weakest_on_run(circuit, run, cow))
  shocks.min_by(shock => shock.volts) else panic("a paddock has a run")
}

fn weakest_on_run(circuit: Circuit, run: Size, cow: Cow) -> Shock {
  claim result.run == run
  claim circuit.is_live(run) or result.volts == 0

  spot = circuit.weakest_spot(run, cow)
  Shock { volts: whole_volts(spot.value), run, along: spot.along }
}

// Rounds down, so that a paddock that falls short never shows the target. The extra microvolt keeps
// an exact 3,000 from becoming 2,999 by a rounding error.
pub fn whole_volts(volts: F64) -> Int {
  (volts + 1e-6).floor().to_int() else panic("no voltage is above the energizer's")
}
