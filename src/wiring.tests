import ./farm_file

fn verdict(more_lines: Str) -> Text {
  farm = farm_file.parse("""
    target 3000
    cow ohms=500 footing=0/0
    energizer main shed shed-earth curve=500:7500
    energizer solar hut hut-earth curve=500:4000
    run race shed gate metres=800 ohms-per-km=35
    run ridge hut trig metres=800 ohms-per-km=35
    {more_lines}
    """)

  check(farm) catch refusal { return "{refusal}" }
  "accepted"
}

fn wire(from: Str, to: Str) -> Text { "run tie {from} {to} metres=5 ohms-per-km=35" }

test "separate fences are accepted, loops and all" {
  expect verdict("") == "accepted"
  expect verdict(wire("gate", "shed")) == "accepted"
}

test "a run between two fences is refused, with the way from one energizer to the other" {
  expect verdict(wire("trig", "gate"))
    == "energizers main and solar are joined through run race, run tie, run ridge"
}

test "so is a switch, even an open one" {
  expect verdict("switch tie gate trig {each("open", "closed")}")
    == "energizers main and solar are joined through run race, switch tie, run ridge"
}

test "so is a wire between any two of their terminals" {
  expect verdict(wire(each("shed", "shed-earth"), each("hut", "hut-earth")))
    == "energizers main and solar are joined through run tie"
}

test "so is a shared post" {
  expect verdict("energizer spare barn hut-earth curve=500:4000")
    == "energizers solar and spare are joined at one post"
}

test "a live wire on its own earth is refused" {
  expect verdict(wire("trig", "hut-earth"))
    == "energizer solar's live terminal is joined to its own earth through run ridge, run tie"
}
