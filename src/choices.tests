import ./farm_file

fn farm_with(repairs: Str) -> Farm {
  farm_file.parse("""
    target 3000
    cow ohms=500 footing=0/0
    energizer main shed earth curve=500:7500
    {repairs}
    """)
}

const offers = """
  repair stake cost=0.10 stake earth ohms=30/90
  repair big cost=0.20 replace main curve=500:8000
  repair bigger cost=0.30 replace main curve=500:9000
  """

test "a budget can be spent to the cent, but never on two alternatives" {
  expect all(farm_with(offers), 0, 99) == [[]]
  expect all(farm_with(offers), 0.30, 99) == [[], [0], [1], [0, 1], [2]]
  expect all(farm_with(offers), 1000, 99) == [[], [0], [1], [0, 1], [2], [0, 2]]
}

test "it gives up past the limit" {
  expect all(farm_with(offers), 1000, 6) is not none
  expect all(farm_with(offers), 1000, 5) is none
}

test "costs too large to add up are just over the budget" {
  line = "cost=90000000000000000 stake earth ohms=30/90"
  expect all(farm_with("repair a {line}\nrepair b {line}"), 90000000000000000, 99) == [[], [0], [1]]
}

test "repairs that make a join aren't a choice, though it takes all three" {
  farm = farm_with("""
    run gully ford ford metres=9 ohms-per-km=35
    run ridge trig trig metres=9 ohms-per-km=35
    repair feed cost=1 run shed ford metres=9 ohms-per-km=35
    repair link cost=1 run ford trig metres=9 ohms-per-km=35
    repair earth-it cost=1 run trig earth metres=9 ohms-per-km=35
    """)

  expect all(farm, 9, 7) == [[], [0], [1], [0, 1], [2], [0, 2], [1, 2]]
}
