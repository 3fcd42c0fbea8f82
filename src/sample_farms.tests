// The farms, and pieces of farms, that tests in several files use.

// One energizer, and one paddock that passes.
pub const home_farm = """
  target 3000
  cow ohms=500 footing=50/250
  energizer main shed rod curve=open:9500,500:8200,100:5200
  stake rod ohms=20/60
  run race shed yards metres=800 ohms-per-km=35 weeds=0.3/0.05
  paddock home race

  """

// A second energizer, and its paddock, which passes too.
const solar_fence = """
  energizer solar hut peg curve=open:8500,500:6000,100:2100
  stake peg ohms=30/90
  run boundary hut trig metres=600 ohms-per-km=35 weeds=0.2/0.1
  paddock runoff boundary

  """

// A paddock that isn't wired to anything.
pub fn dead_gully(weeds: Str) -> Text {
  "run gully ford willows metres=500 ohms-per-km=35 weeds={weeds}\npaddock gully gully\n"
}

pub const one_fence_farm = home_farm + dead_gully("0.4/0.1")
pub const two_fence_farm = home_farm + solar_fence + dead_gully("0/0")

// A quote for a new energizer in the gully.
pub const solar_quote = """
  repair solar cost=850 energizer ford curve=open:8500,500:6000,100:2100 stake=30/90

  """

// The first lines of a farm whose figures can be worked by hand. The energizer is 9,000 V behind
// 100 ohms, and the cow's body is 500 ohms.
pub fn hand_worked_farm(footing: Str = "100/100", target: Int = 3000) -> Text {
  """
    target {target}
    cow ohms=500 footing={footing}
    energizer main shed earth curve=open:9000,25:1800

    """
}

// One paddock passes, one fails in the middle of its ring, and one is dead.
pub const small_farm = hand_worked_farm() + """
  stake earth ohms=100/600
  run race shed gate metres=2000 ohms-per-km=100
  run ring gate gate metres=20000 ohms-per-km=100
  switch north gate bridge open
  switch south ford gate open
  run creek bridge ford metres=1000 ohms-per-km=100
  run spare barn barn metres=10 ohms-per-km=100
  paddock home race
  paddock flat ring
  paddock far creek

  """

// Three weedy runs in a line, to take readings on.
pub const creek_farm = """
  target 3000
  cow ohms=500 footing=50/250
  energizer main shed rod curve=open:9500,500:8200,100:5200,50:3300
  stake rod ohms=25/80
  run race shed crossing metres=1400 ohms-per-km=35 weeds=0.3/0.05
  run creek crossing ford metres=1100 ohms-per-km=35 weeds=1/0.2
  run old-line ford totara metres=900 ohms-per-km=140 weeds=0.5/0.1
  paddock near race
  paddock far creek old-line

  """

// Paddocks in a line from post p0, each with its own quote for spraying. The first quote is $100,
// and each of the others is `dearer_by` more than the one before.
pub fn weedy_line(size: Int, metres: Int, weeds: Str, dearer_by: Int = 0) -> Text {
  var text = ""
  for i in 1..=size {
    text += "run r{i} p{i - 1} p{i} metres={metres} ohms-per-km=35 weeds={weeds}\n"
    text += "paddock k{i} r{i}\nrepair spray{i} cost={100 + dearer_by * (i - 1)} clear r{i}\n"
  }

  text
}
