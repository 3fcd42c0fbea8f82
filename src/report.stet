// Words a survey for the adviser.
import unicode
import ./farm { Farm, Ground }
import ./supply { Supply }
import ./survey { Finding, Reading, Survey, whole_volts }

pub fn of(farm: Farm, surveyed: Survey) -> Text {
  [
    "Target: {volts_text(farm.target_volts)} across a cow, in both wet and dry ground.\n",
    energizers(farm, surveyed),
    paddocks(farm, surveyed),
    dead_sections(farm),
  ].join("\n")
}

pub fn volts_text(volts: Int) -> Text { "{volts.with_commas()} V" }

fn energizers(farm: Farm, surveyed: Survey) -> Text {
  var rows: List<List<Text>> = [["Energizer", "Ground", "Output", "Current", "Lost at the earth"]]
  for i, energizer in farm.energizers {
    for ground in Ground.all {
      output = surveyed.circuit(ground).idle_output(i)
      rows.push([
        energizer.name,
        ground.name,
        volts_text(whole_volts(output.volts)),
        "{output.amps.to_fixed(1)} A",
        volts_text(whole_volts(output.lost_volts())),
      ])
    }
  }

  unicode.format_table(rows, [:left, :left, :right, :right, :right])
}

pub fn paddocks(farm: Farm, surveyed: Survey) -> Text {
  supplies = supply.trace(farm)
  var rows: List<List<Text>> = [
    ["Paddock", "Result", "Cow, wet", "Cow, dry", "Meter", "Weakest point"],
  ]
  for i, finding in surveyed.findings {
    (ground, weakest) = worse_ground(finding)
    rows.push([
      farm.paddocks[i].name,
      if finding.passes { "pass" } else { "FAIL" },
      volts_text(finding.wet.volts),
      volts_text(finding.dry.volts),
      volts_text(whole_volts(surveyed.circuit(ground).meter_volts(weakest.run, weakest.along))),
      place(farm, supplies, weakest, ground),
    ])
  }

  passing = surveyed.findings.count(finding => finding.passes).with_commas()
  unicode.format_table(rows, [:left, :left, :right, :right, :right])
    + "Passing: {passing} of {farm.paddocks.size.with_noun("paddock", "paddocks")}.\n"
}

fn worse_ground(finding: Finding) -> (Ground, Reading) {
  if finding.dry.volts < finding.wet.volts { (:dry, finding.dry) } else { (:wet, finding.wet) }
}

fn place(farm: Farm, supplies: [Supply], reading: Reading, ground: Ground) -> Text {
  run = farm.runs[reading.run]
  (from, to) = (farm.posts[run.ends.from], farm.posts[run.ends.to])
  metres = (reading.along * run.metres).to_fixed(0).with_commas()
  match supplies[run.ends.from] {
    :dead => "{run.name} is dead"
    :earth(_) => "{run.name} is an earth wire"
    :live(_) if reading.along == 0.0 => "{run.name} at {from}, when {ground.name}"
    :live(_) if reading.along == 1.0 => "{run.name} at {to}, when {ground.name}"
    :live(_) => "{run.name}, {metres} m from {from}, when {ground.name}"
  }
}

fn dead_sections(farm: Farm) -> Text {
  dead_runs = supply.dead_runs(farm)
  if dead_runs.is_empty() { return "No section is dead.\n" }

  var rows: List<List<Text>> = [["Dead section", "Why"]]
  for dead in dead_runs {
    switches = dead.behind.map(switch => farm.switches[switch].name)
    why = match switches {
      [] => "not wired to any energizer"
      [name] => "behind open switch {name}"
      else => "behind open switches {switches.join(", ")}"
    }

    rows.push([farm.runs[dead.run].name, why])
  }

  unicode.format_table(rows, [])
}
