import ./farm_file
import ./sample_farms { hand_worked_farm }

fn findings_of(target: Int, lines: Str) -> List<Finding> {
  farm = farm_file.parse(hand_worked_farm(target: target) + lines)

  of(farm).findings
}

const race = "run race shed gate metres=2000 ohms-per-km=100\npaddock home race"

test "a paddock passes at the target, and fails one volt short" {
  lines = "{race}\nstake earth ohms=100/600"
  expect findings_of(3000, lines) == [
    Finding {
      wet: Shock { volts: 4500, run: 0, along: 1.0 },
      dry: Shock { volts: 3000, run: 0, along: 1.0 },
      passes: true,
    },
  ]

  expect not findings_of(3001, lines)[0].passes
}

test "failing in either ground is failing" {
  expect not findings_of(4000, "{race}\nstake earth ohms={each("100/600", "600/100")}")[0].passes
}

test "a paddock's own footing counts" {
  findings =
    findings_of(4000, "{race}\npaddock stony race footing=100/1100\nstake earth ohms=100/100")
  expect findings.map(finding => (finding.dry.volts, finding.passes))
    == [(4500, true), (2250, false)]
}

test "a ring fails in its middle, though both its ends pass" {
  finding = findings_of(5000, """
    run ring shed shed metres=8000 ohms-per-km=100
    stake earth ohms=100/100
    paddock home ring
    """)[0]

  expect finding.wet.volts == 4500 and finding.wet.along.is_near(0.5, 1e-4) and not finding.passes
}

test "one dead run fails its paddock" {
  finding = findings_of(1, """
    {race}
    stake earth ohms=100/100
    switch cutout gate bridge open
    run creek bridge ford metres=10 ohms-per-km=35
    paddock far race creek
    """)[1]

  expect finding.wet.volts == 0 and finding.wet.run == 1 and not finding.passes
}

test "joined energizers get no survey" {
  expect findings_of(
    3000,
    "{race}\nenergizer solar gate rod curve=500:4000",
  ) fails wiring.Refusal.joined(_, _, _)
}

test "a paddock fails at a narrow dip that a steep curve makes" {
  // Where the cow, the wire and the stake come to 983 ohms, she gets 3,249 * 500 / 983 volts. A
  // scan of the whole ring stepped over that spot, and found nothing under 1,990 V.
  farm = farm_file.parse("""
    target 1800
    cow ohms=500 footing=133/133
    energizer main shed earth curve=open:9500,1133:5998,983:3249,573:3199
    stake earth ohms=7/7
    run ring shed shed metres=31000 ohms-per-km=140
    paddock home ring
    """)

  finding = of(farm).findings[0]
  expect finding.wet.volts == 1652 and finding.dry.volts == 1652 and not finding.passes
}

test "volts are rounded down, after a microvolt's allowance" {
  expect [2999.9, 2999.99999, 2999.9999999, 3000.9, 0.0].map(whole_volts)
    == [2999, 2999, 3000, 3000, 0]
}

test "each shock is from its own ground, though the weakest run differs" {
  finding = findings_of(1, """
    run weedy shed gate metres=2000 ohms-per-km=100 weeds=20/0
    run thin shed trig metres=2000 ohms-per-km=150
    stake earth ohms=100/100
    paddock home thin weedy
    """)[0]

  expect finding.wet.run == 0 and finding.dry == Shock { volts: 4090, run: 1, along: 1.0 }
}
