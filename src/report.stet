// Words a survey for the adviser.
import unicode
import ./farm { Farm, Ground, Place }
import ./fit
import ./supply { Supply }
import ./survey { Finding, Shock, Survey, whole_volts }

pub fn target(farm: Farm) -> Text {
  "Target: {volts_text(farm.target_volts)} across a cow, in both wet and dry ground.\n\n"
}

// All that follows the target and any readings.
pub fn fence(farm: Farm, surveyed: Survey) -> Text {
  [energizers(farm, surveyed), paddocks(farm, surveyed), dead_sections(farm)].join("\n")
}

pub fn volts_text(volts: Int) -> Text { "{volts.with_commas()} V" }

pub fn readings(farm: Farm, fits: [fit.Row]) -> Text {
  if fits.is_empty() { return "" }

  var rows: List<List<Text>> = [
    ["Reading", "Ground", "Volts", "Solved", "Amps", "Solved", "Factor", "Fit", "Scales"],
  ]
  for row in fits {
    rows.push([
      subject(farm, row.reading.place),
      row.reading.ground.name,
      volts_text(Int(row.volts.read)),
      volts_text(Int(row.volts.solved)),
      amps_text(row.amps?.read),
      amps_text(row.amps?.solved),
      row.scale.factor.text().with_commas(),
      if row.is_off { "OFF" } else { "ok" },
      scaled_parts(farm, row),
    ])
  }

  var text = unicode.format_table(rows, [:left, :left, :right, :right, :right, :right, :right])
  if fits.any(row => row.is_off) {
    text += "Warning: readings marked OFF don't match this farm, so don't rely on what follows.\n"
  }

  text + "\n"
}

fn subject(farm: Farm, place: Place) -> Text {
  match place {
    :wire(posts, _) => "{farm.posts[posts.from]} to {farm.posts[posts.to]}"
    :earth(energizer) => "{farm.energizers[energizer].name} earth"
  }
}

fn amps_text(tenths: i128?) -> Text {
  if tenths is some(amount) { "{amount / 10}.{amount % 10} A" } else { "-" }
}

fn scaled_parts(farm: Farm, row: fit.Row) -> Text {
  parts = row.scale.parts
  match row.reading.place {
    :earth(_) => parts.size.with_noun("stake", "stakes")
    :wire(_, _) if parts.is_empty() => "-"
    :wire(_, _) => parts.map(run => farm.runs[run].name).join(", ")
  }
}

fn energizers(farm: Farm, surveyed: Survey) -> Text {
  var rows: List<List<Text>> = [["Energizer", "Ground", "Output", "Current", "Lost at the earth"]]
  for i, energizer in farm.energizers {
    for ground in Ground.all {
      output = surveyed.circuit(ground).idle_output(i)
      rows.push([
        energizer.name,
        ground.name,
        volts_text(whole_volts(output.volts)),
        "{output.amps.to_fixed(1)} A",
        volts_text(whole_volts(output.lost_volts())),
      ])
    }
  }

  unicode.format_table(rows, [:left, :left, :right, :right, :right])
}

pub fn paddocks(farm: Farm, surveyed: Survey) -> Text {
  supplies = supply.trace(farm)
  var rows: List<List<Text>> = [
    ["Paddock", "Result", "Cow, wet", "Cow, dry", "Meter", "Weakest point"],
  ]
  for i, finding in surveyed.findings {
    (ground, weakest) = worse_ground(finding)
    rows.push([
      farm.paddocks[i].name,
      if finding.passes { "pass" } else { "FAIL" },
      volts_text(finding.wet.volts),
      volts_text(finding.dry.volts),
      volts_text(whole_volts(surveyed.circuit(ground).meter_volts(weakest.run, weakest.along))),
      place(farm, supplies, weakest, ground),
    ])
  }

  passing = surveyed.findings.count(finding => finding.passes).with_commas()
  unicode.format_table(rows, [:left, :left, :right, :right, :right])
    + "Passing: {passing} of {farm.paddocks.size.with_noun("paddock", "paddocks")}.\n"
}

fn worse_ground(finding: Finding) -> (Ground, Shock) {
  if finding.dry.volts < finding.wet.volts { (:dry, finding.dry) } else { (:wet, finding.wet) }
}

fn place(farm: Farm, supplies: [Supply], weakest: Shock, ground: Ground) -> Text {
  run = farm.runs[weakest.run]
  (from, to) = (farm.posts[run.ends.from], farm.posts[run.ends.to])
  metres = (weakest.along * run.metres).to_fixed(0).with_commas()
  match supplies[run.ends.from] {
    :dead => "{run.name} is dead"
    :earth(_) => "{run.name} is an earth wire"
    :live(_) if weakest.along == 0.0 => "{run.name} at {from}, when {ground.name}"
    :live(_) if weakest.along == 1.0 => "{run.name} at {to}, when {ground.name}"
    :live(_) => "{run.name}, {metres} m from {from}, when {ground.name}"
  }
}

fn dead_sections(farm: Farm) -> Text {
  dead_runs = supply.dead_runs(farm)
  if dead_runs.is_empty() { return "No section is dead.\n" }

  var rows: List<List<Text>> = [["Dead section", "Why"]]
  for dead in dead_runs {
    switches = dead.behind.map(switch => farm.switches[switch].name)
    why = match switches {
      [] => "not wired to any energizer"
      [name] => "behind open switch {name}"
      else => "behind open switches {switches.join(", ")}"
    }

    rows.push([farm.runs[dead.run].name, why])
  }

  unicode.format_table(rows, [])
}
