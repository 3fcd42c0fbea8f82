// Tests the command itself: its exit codes, and input that's odd, damaged or extreme. What it
// reports is tested in end_to_end/, topic by topic.
import server/scenarios { CommandResult, run_command, write_file }
import ./sample_farms { small_farm, two_fence_farm }

const dairy: [u8] = embed "../examples/dairy.farm"
const readme: [u8] = embed "../README.md"

// Runs the real main on a simulated machine.
pub fn with_tool(scene: fn()) { scenarios.run(main, autostart: false, files: [], scene) }

pub fn refused(message: Str) -> CommandResult {
  CommandResult { exit_code: 1, stderr: "fence: refused: {message}\n" }
}

test "README.md shows all that its example prints" {
  lines = answer(dairy.utf8_lossy(), 1200).lines()
  shown = lines.map(line => if line.is_empty() { "\n" } else { "    {line}\n" }).join("")
  expect readme.contains("prints this:\n\n{shown}\n\"Cow\"")
}

test "a farm that's refused gets no report" with scenarios {
  with_tool(() => {
    expect run_command("-", input: small_farm + "energizer solar ford rod curve=500:4000")
      == refused("energizers main and solar are joined through run race, switch south")
    expect run_command("-", input: small_farm + "paddock back gully")
      == refused("line 14: no run is called 'gully'")

    write_file("latin", [u8(0xff)])
    expect run_command("latin") == refused("the file isn't UTF-8 text")
    expect run_command("x")
      == CommandResult { exit_code: 2, stderr: "fence: \"x\": no such file or folder\n" }
  })
}

test "macrons, a byte-order mark at the start, and anything in a comment are fine" with scenarios {
  with_tool(() => {
    creek = "run creek yards tōtara metres=600 ohms-per-km=35"
    paddock = "\npaddock tōtara creek\n"
    plain = run_command("-", input: two_fence_farm + creek + paddock)
    expect plain.exit_code == 0 and plain.stdout.contains("creek at tōtara")

    write_file(
      "farm",
      "\u{feff}{two_fence_farm}{creek}  # pasted: creek\u{ad}side\u{200b} wire{paddock}",
    )
    expect run_command("farm") == plain
  })
}

test "a damaged file is reported or refused, and never crashes" (position: u16, new_byte: u8?) {
  var input = copy dairy
  index = Int(position) % input.size
  if new_byte is some(byte) { input[index] = byte } else { input.truncate(index) }
  _ = answer(input.utf8_lossy()) catch _ { return }
}

table Extreme | text: Str {
  least       | "0.000001"
  usual       | "50"
  most        | "1e12"
}

test "the extremes of every measurement give a report" (numbers: [Extreme; 14]) {
  n = numbers.map(number => number.text)
  report = answer("""
    target 3000
    cow ohms={n[0]} footing=0/{n[1]}
    energizer main shed earth curve={n[2]}:{n[3]}
    stake earth ohms={n[4]}/{n[5]}
    run a shed gate metres={n[6]} ohms-per-km={n[7]} weeds={n[8]}/0
    run b gate ford metres={n[9]} ohms-per-km={n[10]} weeds=0/{n[11]}
    run c ford gate metres={n[12]} ohms-per-km={n[13]}
    paddock all a b c
    """)

  expect not report.contains("NaN") and not report.contains("inf") and not report.contains("-")
}

test "the extremes of every reading give a report" (numbers: [Extreme; 12], are_most: [Bool; 5]) {
  n = numbers.map(number => number.text)
  volts = are_most[..3].map(is_most => if is_most { 1_000_000_000_000 } else { 1 })
  amps = are_most[3..].map(is_most => if is_most { "1e12" } else { "0" })
  report = answer("""
    target 3000
    cow ohms=500 footing=0/0
    energizer main shed earth curve={n[0]}:{n[1]}
    stake earth ohms={n[2]}/{n[3]}
    run a shed gate metres={n[4]} ohms-per-km={n[5]} weeds={n[6]}/{n[7]}
    run b gate ford metres={n[8]} ohms-per-km={n[9]} weeds={n[10]}/0
    run c ford trig metres={n[11]} ohms-per-km={n[5]}
    paddock all a b c
    reading shed gate wet volts={volts[0]} amps={amps[0]}
    reading gate ford wet volts={volts[1]} amps={amps[1]}
    earth-test main dry volts={volts[2]}
    """)

  // The only dashes are the earth test's amps.
  expect not report.contains("NaN") and not report.contains("inf") and report.count("-") == 2
}
