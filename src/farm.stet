// A farm's fence, as the adviser entered it. Wires meet at posts, which are known by their position
// in `Farm.posts`.
import ./curve { Curve }
import ./joins { Link }

pub type Ground = wet | dry

pub data WetDry { wet: F64, dry: F64 }

pub fn WetDry.on(self, ground: Ground) -> F64 {
  match ground {
    :wet => @wet
    :dry => @dry
  }
}

// A run is one section of wire. `weeds` is its leakage, in millisiemens for each kilometre.
pub data Run { name: Text, ends: Link, metres: F64, ohms_per_km: F64, weeds: WetDry }

pub data Switch { name: Text, ends: Link, is_open: Bool }

// `ohms` is from the stake to the deep soil.
pub data Stake { post: Size, ohms: WetDry }

// `live` and `earth` are the posts that its terminals are wired to.
pub data Energizer { name: Text, live: Size, earth: Size, curve: Curve }

// `footing` is the ohms from a cow's hooves to the deep soil.
pub data Paddock { name: Text, runs: RunList, footing: WetDry }

pub type RunList = List<Size> where it.size > 0

pub type Target = Int where 1 <= it <= 1_000_000_000_000

pub type Money = Decimal(2)
pub type Dollars = Money where it >= 0, "can't be negative"

pub type Change =
  | clear(runs: RunList)
  | rewire(runs: RunList, ohms_per_km: F64)
  | close(switch: Size)
  | replace(energizer: Size, curve: Curve)
  | stake(Stake)
  | run(Run)
  | energizer(Energizer, stake_ohms: WetDry)

// A repair or an upgrade that's on offer, and hasn't been made.
pub data Repair { name: Text, cost: Dollars, change: Change }

pub type Volts = Int where 1 <= it <= 1_000_000_000_000

pub type Tenths = Decimal(1)
pub type Amps = Tenths where 0 <= it <= 1_000_000_000_000

// On a wire, the meter was at `posts.from`, and read the amps that flow toward `posts.to`.
pub type Place = wire(posts: Link, amps: Amps) | earth(energizer: Size)

// A reading or an earth test, and the line of the file that it's on.
pub data Reading { line: Int, place: Place, ground: Ground, volts: Volts }

pub data Farm {
  target_volts: Target,
  cow_ohms: F64,
  posts: List<Text> = [],
  energizers: List<Energizer> = [],
  runs: List<Run> = [],
  switches: List<Switch> = [],
  stakes: List<Stake> = [],
  paddocks: List<Paddock> = [],
  repairs: List<Repair> = [],
  readings: List<Reading> = [],
}

// Adds the post for a quoted energizer's earth. No line of the file can name it, so it's bare until
// the energizer and its stake are bought.
pub fn Farm.add_quoted_earth(edit self, repair: Str) -> Size {
  @posts.push("{repair} earth")
  @posts.size - 1
}

// How many posts there are today, which leaves out the quoted energizers' earths.
pub fn Farm.post_count_today(self) -> Int {
  @posts.size - @repairs.count(repair => repair.change is :energizer(_, _))
}
