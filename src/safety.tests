import ./farm_file
import ./repairs { today }

test "a proposed run between two energizers is refused" {
  farm = farm_file.parse(today + "repair feed cost=700 run shed hut metres=950 ohms-per-km=11")
  expect check_wiring(farm) fails wiring.Refusal.joined("main", "solar", ["run feed (proposed)"])
}

test "two proposed runs that only join energizers together are accepted, but can't both be made" {
  half = today + """
    run spare barn barn metres=5 ohms-per-km=35
    repair east cost=1 run shed barn metres=950 ohms-per-km=11

    """

  check_wiring(farm_file.parse(half))
  farm = farm_file.parse(half + "repair west cost=1 run barn rod metres=950 ohms-per-km=11")
  check_wiring(farm)
  expect can_make(farm, [0]) and can_make(farm, [1]) and not can_make(farm, [0, 1])
}

test "a refusal names the run that makes a join by itself, though others make a shorter one" {
  farm = farm_file.parse(
    today + """
      run spare barn barn metres=5 ohms-per-km=35
      repair east cost=1 run shed barn metres=950 ohms-per-km=11
      repair west cost=1 run barn hut metres=950 ohms-per-km=11
      repair across cost=1 run bridge hut metres=950 ohms-per-km=11
      """
  )

  expect check_wiring(farm) fails wiring.Refusal.joined("main", "solar", [
    "run race",
    "switch cutout",
    "run across (proposed)",
  ])
}

test "a proposed run from a live wire to its own earth is refused" {
  farm = farm_file.parse(today + "repair tie cost=1 run gate earth metres=9 ohms-per-km=11")
  expect check_wiring(farm) fails wiring.Refusal.shorted("main", ["run race", "run tie (proposed)"])
}
