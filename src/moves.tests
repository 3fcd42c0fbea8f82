import ./farm_file

// The block is dead. So are the lane and the yard, which lie between it and the shed.
const text = """
  target 3000
  cow ohms=500 footing=0/0
  energizer main shed earth curve=500:7500
  energizer solar hut rod curve=500:4000
  switch first shed lane open
  run yard east west metres=100 ohms-per-km=35
  run block ford trig metres=100 ohms-per-km=35
  repair gate cost=1 close first
  repair to-yard cost=1 run lane east metres=100 ohms-per-km=35
  repair to-block cost=1 run west ford metres=100 ohms-per-km=35
  repair from-hut cost=1 run hut trig metres=100 ohms-per-km=35
  repair big cost=1 replace main curve=500:8000
  repair bigger cost=1 replace main curve=500:9000
  repair battery cost=1 energizer trig curve=500:6000 stake=30/90
  repair spray cost=1 clear block
  """

test "fitting repairs in by halves gives what taking them one by one does" (keys: [u8; 8]) {
  farm = farm_file.parse(text)
  var offered: List<Size> = List.filled_by(8, repair => repair)
  offered.sort_by(repair => keys[repair])
  var taken = List<Size>()
  for repair in offered {
    more = (copy taken + [repair]).sorted()
    if choices.is_allowed(farm, 100, more) { taken = more }
  }

  expect fit_in(farm, [], offered) == taken
}

test "a move takes the place of what it clashes with, and of nothing else" {
  farm = farm_file.parse(text)
  expect make(farm, [3, 4], [7]) == [[3, 4, 7]]
  expect make(farm, [3, 4, 7], [4]) == [[3, 7]]
  expect make(farm, [3, 4, 7], [5]) == [[3, 5, 7]]
  expect make(farm, [3, 4, 7], [6]) == [[4, 6, 7]]
  expect make(farm, [0, 3, 7], [0, 1, 2]) == [[0, 1, 2, 7]]

  // Either of the two runs from the shed could give way.
  expect make(farm, [0, 1, 2], [3]) == [[0, 1, 3], [0, 2, 3]]
}

test "a route brings power to a switch or a run that's beyond dead wire" {
  farm = farm_file.parse(text)
  expect routes(farm, [0, 1, 2, 4, 7]) == [[0, 1], [0, 1, 2]]
  expect routes(farm, [1, 2, 6]) == [[6, 2, 1], [6, 2]]
  expect routes(farm, [1, 2]).is_empty() and routes(farm, [0, 3, 6]).is_empty()
}
