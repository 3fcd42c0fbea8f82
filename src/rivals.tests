// Checks that rival quotes cost no paddocks, on farms with far too many choices to try them all.
import ./main { answer }

const homestead = """
  cow ohms=500 footing=50/250
  stake rod ohms=15/50
  run home shed yards metres=1500 ohms-per-km=35 weeds=0.2/0.04
  paddock home home

  """

// Paddocks in a line from a0, each with its own quote for spraying.
fn weedy_line(size: Int, weeds: Str) -> Text {
  var text = ""
  for i in 1..=size {
    text += "run r{i} a{i - 1} a{i} metres=300 ohms-per-km=35 weeds={weeds}\n"
    text += "paddock k{i} r{i}\nrepair spray{i} cost=100 clear r{i}\n"
  }

  text
}

// The plan for $10,000 on one line, from its first repair to how many it restores.
fn plan_for(farm: Str) -> Text {
  report = answer(farm, 10000, 5000)
  plan = report.cut_text("Raise --tries to try more.\n").1 else panic("it has to search")
  plan.cut(':').0.lines().map(line => line.words().list().join(" ")).join(", ")
}

fn sprays(count: Size) -> Text {
  List.filled_by(count, i => "spray{i + 1} $100.00").join(", ")
}

test "a quote for a small solar unit doesn't cost the block that a new run would restore" {
  farm = homestead + """
    target 3000
    energizer main shed rod curve=open:9500,500:8200,100:5200,50:3300
    switch gate a1 s0 open
    run swamp s0 s1 metres=1500 ohms-per-km=35 weeds=30/5
    paddock swamp swamp
    repair gate cost=25 close gate
    repair feed cost=600 run yards a0 metres=500 ohms-per-km=35
    repair solar cost=450 energizer a0 curve=open:6000,500:3000,100:900 stake=30/90

    """

  expect plan_for(farm + weedy_line(40, "10/2"))
    == "feed $600.00, {sprays(40)}, Total $4,600.00, It restores 40 paddocks"
}

test "a quote for a run from a second energizer doesn't cost the block" {
  farm = homestead + """
    target 4000
    energizer main shed rod curve=open:9500,500:8200,100:5200,50:3300
    energizer solar hut peg curve=open:8500,500:6000,100:2100
    stake peg ohms=15/50
    run boundary hut trig metres=1200 ohms-per-km=35 weeds=0.3/0.1
    paddock runoff boundary
    switch gate yards s0 open
    run swamp s0 s1 metres=1500 ohms-per-km=35 weeds=30/5
    paddock swamp swamp
    repair gate cost=25 close gate
    repair from-shed cost=1100 run yards a0 metres=1500 ohms-per-km=35
    repair from-hut cost=800 run trig a0 metres=1500 ohms-per-km=35

    """

  expect plan_for(farm + weedy_line(18, "10/2"))
    == "from-shed $1,100.00, {sprays(18)}, Total $2,900.00, It restores 18 paddocks"
}

test "a quote for a dearer but weaker replacement doesn't cost the block" {
  farm = homestead + """
    target 4500
    energizer main shed rod curve=open:7000,500:4500,100:1500
    switch gate yards a0 open
    repair gate cost=25 close gate
    repair mains cost=1200 replace main curve=open:9800,500:9000,100:7000,50:5200
    repair solar cost=1500 replace main curve=open:8500,500:6000,100:2100

    """

  expect plan_for(farm + weedy_line(20, "20/4"))
    == "gate $25.00, mains $1,200.00, {sprays(20)}, Total $3,225.00, It restores 18 paddocks"
}
