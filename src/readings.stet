// Checks the readings against today's wiring, and says what they ask of the fence.
import ./farm { Farm, Amps, Ground, Reading, Volts }
import ./joins { Link }
import ./power_tree { PowerTree }
import ./statement { Mistake }
import ./supply { Supply }

// What a reading is of. A wire that may be read is the only one into its second post.
type Subject = wire_into(post: Size) | earth(energizer: Size)

fn subject_of(reading: Reading) -> (Subject, Ground) {
  match reading.place {
    :wire(posts, _) => (:wire_into(posts.to), reading.ground)
    :earth(energizer) => (:earth(energizer), reading.ground)
  }
}

pub spec fn has_no_repeat(readings: [Reading]) -> Bool {
  every i, reading in readings {
    every earlier in 0..i { subject_of(readings[earlier]) != subject_of(reading) }
  }
}

// Fails with the first reading in the file that's at fault. The farm has to pass `wiring.check`.
pub fn check(farm: Farm) {
  claim if succeeds { has_no_repeat(farm.readings) }

  (supplies, tree) = (supply.trace(farm), power_tree.of(farm))
  var line_of = Map<(Subject, Ground), Int>()
  for at, reading in farm.readings {
    invariant every earlier in farm.readings[..at] { line_of.has(subject_of(earlier)) }

    if reading.place is :wire(posts, _) and flaw(farm, supplies, tree, posts) is some(message) {
      fail Mistake { line: reading.line, message }
    }

    if line_of.put(subject_of(reading), reading.line) is some(earlier) {
      noun = if reading.place is :earth(_) { "earth test" } else { "reading" }
      message = "it repeats the {reading.ground.name} {noun} on line {earlier}"
      fail Mistake { line: reading.line, message }
    }
  }
}

fn flaw(farm: Farm, supplies: [Supply], tree: PowerTree, posts: Link) -> Text? {
  (from, to) = (farm.posts[posts.from], farm.posts[posts.to])
  if not tree.has_wire(posts) { return "no run or closed switch joins {from} and {to}" }

  wire = "the wire from {from} to {to}"
  match supplies[posts.from] {
    :dead => "{wire} is dead"
    :earth(_) => "{wire} is an earth wire"
    :live(_) if tree.is_only_way(posts) => none
    :live(_) if tree.is_only_way(Link { from: posts.to, to: posts.from }) =>
      "it faces toward the energizer, since {from} is fed from {to}"
    :live(_) => "{wire} is part of a loop"
  }
}

// What was read in one ground. It's filed by where it was read, which leaves nothing of the file's
// order. `siemens_into` has, for each post, the amps per volt into the wire that leads to it, and
// `lost_volts` has each energizer's earth test.
pub data Targets { siemens_into: List<F64?>, lost_volts: List<Volts?> }

// The farm has to pass `check`.
pub fn targets(farm: Farm, ground: Ground) -> Targets {
  claim if has_no_repeat(farm.readings) { are_filed(farm, farm.readings, ground, result) }

  var targets = Targets {
    siemens_into: List.filled(farm.posts.size, none),
    lost_volts: List.filled(farm.energizers.size, none),
  }

  for reading in farm.readings {
    if reading.ground != ground { continue }
    match reading.place {
      :wire(posts, amps) => targets.siemens_into[posts.to] = siemens(amps, reading.volts)
      :earth(energizer) => targets.lost_volts[energizer] = reading.volts
    }
  }

  targets
}

fn siemens(amps: Amps, volts: Volts) -> F64 { F64(amps.units) / F64(10 * volts) }

// Says that each reading in this ground is in its place, and that nothing else is.
spec fn are_filed(farm: Farm, readings: [Reading], ground: Ground, targets: Targets) -> Bool {
  targets.siemens_into.size == farm.posts.size
    and targets.lost_volts.size == farm.energizers.size
    and (every reading in readings {
      if reading.ground == ground { is_filed(reading, targets) }
    })
    and (every post, read in targets.siemens_into {
      read is none
        or any reading in readings { subject_of(reading) == (Subject.wire_into(post), ground) }
    })
    and every energizer, read in targets.lost_volts {
      read is none
        or any reading in readings { subject_of(reading) == (Subject.earth(energizer), ground) }
    }
}

spec fn is_filed(reading: Reading, targets: Targets) -> Bool {
  match reading.place {
    :wire(posts, amps) => posts.to < targets.siemens_into.size
      and identical(targets.siemens_into[posts.to], some(siemens(amps, reading.volts)))
    :earth(energizer) =>
      energizer < targets.lost_volts.size and targets.lost_volts[energizer] == reading.volts
  }
}

// Says that each of these readings is among the others, on whatever line.
pub spec fn are_among(these: [Reading], others: [Reading]) -> Bool {
  every reading in these {
    any other in others { other == Reading { ..reading, line: other.line } }
  }
}

pub proof fn order_changes_no_target(a: Farm, b: Farm, ground: Ground) {
  require a.posts.size == b.posts.size, a.energizers.size == b.energizers.size
  require are_among(a.readings, b.readings), are_among(b.readings, a.readings)
  claim if has_no_repeat(a.readings)
      and has_no_repeat(b.readings)
      and targets(a, ground) returns from_a
      and targets(b, ground) returns from_b {
    identical(from_a, from_b)
  }
}
