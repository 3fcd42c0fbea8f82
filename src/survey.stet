// Finds each paddock's weakest point, and says whether the paddock passes.
import ./circuit as circuits { Circuit, Cow }
import ./farm { Farm, Ground, Paddock }
import ./supply
import ./wiring

// What a cow feels at a spot, in whole volts. `along` is 0 at the run's start, and 1 at its end.
pub data Reading { volts: Int, run: Size, along: F64 }

// A paddock's weakest points, which needn't be the same in wet and dry ground.
pub data Finding { wet: Reading, dry: Reading, passes: Bool }

pub data Survey { wet: Circuit, dry: Circuit, findings: List<Finding> }

pub fn Survey.circuit(self, ground: Ground) -> read Circuit {
  match ground {
    :wet => @wet
    :dry => @dry
  }
}

// Fails with a `wiring.Refusal` if the wiring isn't safe.
pub fn of(farm: Farm) -> Survey {
  claim succeeds == wiring.is_safe(farm)
  claim if succeeds {
    result.findings.size == farm.paddocks.size and every i, paddock in farm.paddocks {
      result.findings[i].passes
        == (holds(farm, paddock, result.wet, :wet) and holds(farm, paddock, result.dry, :dry))
    }
  }

  wiring.check(farm)
  supplies = supply.trace(farm)
  wet = circuits.solve(farm, supplies, :wet)
  dry = circuits.solve(farm, supplies, :dry)
  findings = farm.paddocks.map(paddock => assess(farm, paddock, wet, dry))
  Survey { wet, dry, findings }
}

// Says that every run of the paddock meets the target, even at its weakest spot.
spec fn holds(farm: Farm, paddock: Paddock, circuit: Circuit, ground: Ground) -> Bool {
  cow = Cow { body_ohms: farm.cow_ohms, footing_ohms: paddock.footing.on(ground) }
  every run in paddock.runs { weakest_on_run(circuit, run, cow).volts >= farm.target_volts }
}

fn assess(farm: Farm, paddock: Paddock, wet: Circuit, dry: Circuit) -> Finding {
  claim result.passes == (holds(farm, paddock, wet, :wet) and holds(farm, paddock, dry, :dry))

  in_wet = weakest_in_paddock(wet, paddock, Cow {
    body_ohms: farm.cow_ohms,
    footing_ohms: paddock.footing.wet,
  })

  in_dry = weakest_in_paddock(dry, paddock, Cow {
    body_ohms: farm.cow_ohms,
    footing_ohms: paddock.footing.dry,
  })

  Finding { wet: in_wet, dry: in_dry, passes: min(in_wet.volts, in_dry.volts) >= farm.target_volts }
}

fn weakest_in_paddock(circuit: Circuit, paddock: Paddock, cow: Cow) -> Reading {
  claim every run in paddock.runs { result.volts <= weakest_on_run(circuit, run, cow).volts }
  claim any run in paddock.runs { result.volts == weakest_on_run(circuit, run, cow).volts }

  readings = paddock.runs.map(run => weakest_on_run(circuit, run, cow))
  readings.min_by(reading => reading.volts) else panic("a paddock has a run")
}

fn weakest_on_run(circuit: Circuit, run: Size, cow: Cow) -> Reading {
  spot = circuit.weakest_spot(run, cow)
  Reading { volts: whole_volts(spot.value), run, along: spot.along }
}

// Rounds down, so that a paddock that falls short never shows the target. The extra microvolt keeps
// an exact 3,000 from becoming 2,999 by a rounding error.
pub fn whole_volts(volts: F64) -> Int {
  (volts + 1e-6).floor().to_int() else panic("no voltage is above the energizer's")
}
