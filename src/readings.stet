// Checks the readings against today's wiring, and says what they ask of the fence.
import ./farm { Farm, Amps, Ground, MeterReading, Volts }
import ./feeds as feeding { Feeds }
import ./joins { Link }
import ./statement { Mistake }
import ./supply { Supply }

// What a reading is of. A wire that may be read is the only one into its second post.
type Subject = wire_into(post: Size) | earth(energizer: Size)

fn subject_of(reading: MeterReading) -> (Subject, Ground) {
  match reading.place {
    :wire(posts, _) => (:wire_into(posts.to), reading.ground)
    :earth(energizer) => (:earth(energizer), reading.ground)
  }
}

// Fails with the first reading in the file that's at fault. The farm has to pass `wiring.check`.
pub fn check(farm: Farm) {
  (supplies, feeds) = (supply.trace(farm), feeding.of(farm))
  var line_of = Map<(Subject, Ground), Int>()
  for reading in farm.readings {
    if reading.place is :wire(posts, _) and flaw(farm, supplies, feeds, posts) is some(message) {
      fail Mistake { line: reading.line, message }
    }

    if line_of.put(subject_of(reading), reading.line) is some(earlier) {
      noun = if reading.place is :earth(_) { "earth test" } else { "reading" }
      message = "it repeats the {reading.ground.name} {noun} on line {earlier}"
      fail Mistake { line: reading.line, message }
    }
  }
}

fn flaw(farm: Farm, supplies: [Supply], feeds: Feeds, posts: Link) -> Text? {
  (from, to) = (farm.posts[posts.from], farm.posts[posts.to])
  if not feeds.has_wire(posts) { return "no run or closed switch joins {from} and {to}" }

  wire = "the wire from {from} to {to}"
  match supplies[posts.from] {
    :dead => "{wire} is dead"
    :earth(_) => "{wire} is an earth wire"
    :live(_) if feeds.is_only_way(posts) => none
    :live(_) if feeds.is_only_way(Link { from: posts.to, to: posts.from }) =>
      "it faces toward the energizer, since {from} is fed from {to}"
    :live(_) => "{wire} is part of a loop"
  }
}

// What was read in one ground. It's filed by where it was read, which leaves nothing of the file's
// order. `siemens_into` has, for each post, the amps per volt into the wire that leads to it, and
// `lost_volts` has each energizer's earth test.
pub data Targets { siemens_into: List<F64?>, lost_volts: List<Volts?> }

// The farm has to pass `check`.
pub fn targets(farm: Farm, ground: Ground) -> Targets {
  var targets = Targets {
    siemens_into: List.filled(farm.posts.size, none),
    lost_volts: List.filled(farm.energizers.size, none),
  }

  for reading in farm.readings {
    if reading.ground != ground { continue }
    match reading.place {
      :wire(posts, amps) => targets.siemens_into[posts.to] = siemens(amps, reading.volts)
      :earth(energizer) => targets.lost_volts[energizer] = reading.volts
    }
  }

  targets
}

fn siemens(amps: Amps, volts: Volts) -> F64 { F64(amps.units) / F64(10 * volts) }
