import ./farm_file
import ./models/spread { reached }

const start = """
  target 3000
  cow ohms=500 footing=0/0
  energizer main a z curve=500:7500

  """

fn refusal_of(text: Str) -> Text {
  check(farm_file.parse(text)) catch mistake { return "{mistake}" }
  "accepted"
}

// Each run is named after its two posts, as "ab" is. The readings begin on line 1.
fn refusal(readings: [Str], runs: Str, switches: [Str] = []) -> Text {
  var text = readings.map(reading => "{reading} volts=900\n").join("") + start
  for run in runs.words() {
    text += "run {run} {run[..1]} {run[1..]} metres=1 ohms-per-km=1\n"
  }

  for i, switch in switches { text += "switch s{i} {switch}\n" }
  refusal_of(text)
}

test "a reading has to face outward along a live wire that's on no loop" {
  (posts, message) = each(
    ("a c", "no run or closed switch joins a and c"),
    ("b g", "no run or closed switch joins b and g"),
    ("g h", "the wire from g to h is dead"),
    ("z y", "the wire from z to y is an earth wire"),
    ("b a", "it faces toward the energizer, since b is fed from a"),
    ("c b", "it faces toward the energizer, since c is fed from b"),
    ("c d", "the wire from c to d is part of a loop"),
    ("d c", "the wire from d to c is part of a loop"),
    ("d e", "the wire from d to e is part of a loop"),
    ("b b", "the wire from b to b is part of a loop"),
    ("b f", "the wire from b to f is part of a loop"),
  )

  switches = ["b c closed", "d e closed", "b g open"]
  expect refusal(["reading {posts} wet amps=1"], "ab bb bf fb cd ce gh zy", switches)
    == "line 1: {message}"
}

test "a loop is fine if it's beyond the reading, before it or broken by an open switch" {
  reading = "reading b c wet amps=1"
  expect refusal([reading], "ab bc cd de ec cc") == "accepted"
  expect refusal([reading], "ab ad db bc") == "accepted"
  expect refusal([reading], "ab cb", ["c a open", "b c open"]) == "accepted"
  expect refusal([reading], "ab cd", ["c b closed"]) == "accepted"
}

test "a place is read once in each ground" {
  (wet, dry) = ("reading a b wet amps=1", "reading a b dry amps=1")
  (wet_earth, dry_earth) = ("earth-test main wet", "earth-test main dry")
  expect refusal([wet, dry, wet_earth, dry_earth, "reading a c wet amps=1"], "ab ac") == "accepted"
  expect refusal([wet, dry, "reading A B wet amps=2"], "ab")
    == "line 3: it repeats the wet reading on line 1"
  expect refusal([wet_earth, dry_earth, dry_earth], "ab")
    == "line 3: it repeats the dry earth test on line 2"
}

test "the first reading that's at fault is the one named" {
  readings = ["earth-test main wet", "earth-test main wet", "reading b a wet amps=1"]
  expect refusal(readings, "ab").starts_with("line 2: it repeats")
}

type Post = a | b | c | d | e | f
type Joint = run | closed | open

test "a reading on any drawn wire is refused just when cutting it shows a fault" (
  joints: [(Joint, Post, Post); 6],
) {
  var text: Text = start, wires = List<(Post, Post)>()
  for i, (joint, from, to) in joints {
    if joint != :open { wires.push((from, to)) }
    text += match joint {
      :run => "run r{i} {from.name} {to.name} metres=9 ohms-per-km=35\n"
      :closed | :open => "switch s{i} {from.name} {to.name} {joint.name}\n"
    }
  }

  for i, (a, b) in wires {
    others = wires[..i] + wires[i + 1..]
    for (from, to) in [(a, b), (b, a)] {
      expected = if not reached(Post.a, wires).has(from) {
        "is dead"
      } else if reached(from, others).has(to) {
        "part of a loop"
      } else if reached(Post.a, others).has(to) {
        "faces toward"
      } else {
        "accepted"
      }

      expect refusal_of("{text}reading {from.name} {to.name} wet volts=1 amps=1").contains(expected)
    }
  }
}
