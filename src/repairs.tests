import ./farm_file

pub const today = """
  target 3000
  cow ohms=500 footing=0/0
  energizer main shed earth curve=500:7500
  energizer solar hut rod curve=500:4000
  run race shed gate metres=800 ohms-per-km=35 weeds=3/1
  run creek bridge ford metres=900 ohms-per-km=90 weeds=5/2
  switch cutout gate bridge open

  """

test "a repair gives the farm that the adviser would have typed" {
  (action, before, after) = each(
    ("clear creek", " weeds=5/2", ""),
    ("rewire creek ohms-per-km=11", "km=90", "km=11"),
    ("close cutout", "open", "closed"),
    ("replace solar curve=500:6000", "4000", "6000"),
    ("stake earth ohms=30/90", "open", "open\nstake earth ohms=30/90"),
  )

  farm = farm_file.parse(today + "repair fix cost=89.50 {action}")
  expect farm.repairs[0].cost == 89.50
  expect apply(farm, []) == farm_file.parse(today)
  expect apply(farm, [0]) == farm_file.parse(today.replace(before, after))
}

test "a new run goes between two posts" {
  farm = farm_file.parse(today + "repair feed cost=700 run shed ford metres=950 ohms-per-km=11")
  safety.check_wiring(farm)
  added = apply(farm, [0]).runs[2]
  expect farm.posts[added.ends.from] == "shed" and farm.posts[added.ends.to] == "ford"
  expect added.metres == 950.0 and added.ohms_per_km == 11.0
}

test "only two replacements for one energizer are alternatives" {
  (a, b, expected) = each(
    ("rewire race creek ohms-per-km=11", "rewire creek ohms-per-km=20", false),
    ("rewire race ohms-per-km=11", "rewire creek ohms-per-km=20", false),
    ("replace main curve=500:8000", "replace main curve=500:9000", true),
    ("replace main curve=500:8000", "replace solar curve=500:9000", false),
    ("clear race creek", "clear creek", false),
    ("clear creek", "rewire creek ohms-per-km=20", false),
  )

  offers = farm_file.parse(today + "repair a cost=1 {a}\nrepair b cost=1 {b}").repairs
  expect are_alternatives(offers[0].change, offers[1].change) == expected
}

test "a repair of several runs changes each of them" {
  farm = farm_file.parse(
    today + """
      repair spray cost=1 clear race creek
      repair renew cost=1 rewire creek race ohms-per-km=11
      """
  )

  expect apply(farm, [0])
    == farm_file.parse(today.replace(" weeds=3/1", "").replace(" weeds=5/2", ""))
  expect apply(farm, [1])
    == farm_file.parse(today.replace("km=35", "km=11").replace("km=90", "km=11"))
}

const actions = [
  "clear race",
  "clear creek race",
  "rewire race ohms-per-km=11",
  "rewire creek ohms-per-km=12",
  "rewire creek race ohms-per-km=13",
  "close cutout",
  "replace main curve=500:8000",
  "replace main curve=500:9000",
  "replace solar curve=500:5000",
  "stake earth ohms=30/90",
  "run shed ford metres=950 ohms-per-km=11",
]

test "two repairs are alternatives just when their order would matter" {
  for a in actions {
    for b in actions.filter(other => other != a) {
      farm = farm_file.parse(today + "repair a cost=1 {a}\nrepair b cost=1 {b}")
      expect are_alternatives(farm.repairs[0].change, farm.repairs[1].change)
        == (apply(farm, [0, 1]) != apply(farm, [1, 0]))
    }
  }
}

type Stretch = race | creek | both
type Wire = Int where 1 <= it <= 120  // Some are worse than the old wire.

test "a run gets the best wire of the rewirings that name it, whatever their order" (
  quotes: [(Stretch, Wire); 3],
) {
  var lines = List<Text>()
  for i, (stretch, wire) in quotes {
    runs = if stretch is :both { "race creek" } else { stretch.name }
    lines.push("repair r{i} cost=1 rewire {runs} ohms-per-km={wire}\n")
  }

  race = quotes.filter(quote => quote.0 != :creek).map(quote => quote.1).min() else 35
  creek = quotes.filter(quote => quote.0 != :race).map(quote => quote.1).min() else 90
  typed = today
    .replace("km=35 weeds=3", "km={race} weeds=3")
    .replace("km=90 weeds=5", "km={creek} weeds=5")

  for order in [[0, 1, 2], [0, 2, 1], [1, 0, 2], [1, 2, 0], [2, 0, 1], [2, 1, 0]] {
    farm = farm_file.parse(today + order.map(i => lines[i]).join(""))
    expect not are_alternatives(farm.repairs[0].change, farm.repairs[1].change)
    expect apply(farm, [0, 1, 2]) == farm_file.parse(typed)
  }
}

test "new wire goes on even if it's worse than the old" {
  farm = farm_file.parse(
    today + """
      repair thin cost=1 rewire race ohms-per-km=200
      repair thinner cost=1 rewire race creek race ohms-per-km=300
      """
  )

  expect apply(farm, [0, 1]).runs.map(run => run.ohms_per_km) == [200.0, 300.0]
}
