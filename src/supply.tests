import ./farm_file

// Each run is named after its two posts, as "ab" is. The energizer is at a, and its earth is at z.
fn farm_of(runs: Str, switches: [Str]) -> Farm {
  var text = "target 3000\ncow ohms=500 footing=0/0\nenergizer main a z curve=500:7500\n"
  for run in runs.words() {
    text += "run {run} {run[..1]} {run[1..]} metres=1 ohms-per-km=1\n"
  }

  for switch in switches { text += "switch {switch}\n" }
  farm_file.parse(text)
}

fn dead_list(runs: Str, switches: [Str]) -> List<Text> {
  farm = farm_of(runs, switches)
  dead_runs(farm).map(dead => {
    ([farm.runs[dead.run].name] + dead.behind.map(switch => farm.switches[switch].name)).join(" ")
  })
}

test "a post is live, earth or dead" {
  expect trace(farm_of("ab zy cd", [])) == [:live(0), :earth(0), :live(0), :earth(0), :dead, :dead]
}

test "everything behind an open switch is dead, and nothing behind a closed one is" {
  expect dead_list("ab cd de", ["s1 b c open"]) == ["cd s1", "de s1"]
  expect dead_list("ab cd de", ["s1 b c closed"]) == []
}

test "a run that's fed from the other side isn't dead" {
  expect dead_list("ab cd da", ["s1 b c open"]) == []
}

test "a run behind two open switches is listed once" {
  expect dead_list("ab cd", ["s1 b c open", "s2 d a open"]) == ["cd s1 s2"]
  expect dead_list("ab cd ef", ["s1 b c open", "s2 e d open"]) == ["cd s1", "ef s2"]
}

test "a run that no switch could feed is behind none" {
  expect dead_list("ab cd ef", ["s1 d e open"]) == ["cd", "ef"]
}

test "an earth wire is dead only behind an open switch" {
  expect dead_list("zy xw", ["s1 y x open"]) == ["xw s1"]
}
