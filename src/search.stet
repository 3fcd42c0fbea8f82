// Looks for a good plan when there are too many choices to try them all.
//
// It steps from a choice to its neighbours, which have one repair more or one fewer. Choices wait
// their turn in bands of similar cost, and it sweeps from the cheapest band to the dearest, taking
// the most promising of each. So one big purchase can't crowd out several small ones that do more.
import ./choices
import ./farm { Dollars, Farm, Money }
import ./repairs
import ./survey { Finding }
import ./trial { Trial }

type Search {
  farm: read Farm,
  today: [Finding],
  budget: Dollars,  // lowered once a plan restores every paddock, as nothing dearer could beat it
  best: Trial,
  tried: Set<List<Size>> = Set(),
  bands: List<Heap<Trial>> = [],
}

// It always finishes a sweep, so it may go over `tries`.
pub fn propose(farm: Farm, today: [Finding], budget: Dollars, tries: Int) -> List<Size> {
  claim if repairs.stays_safe(farm) { succeeds }

  nothing = trial.of(farm, today, [])
  var search = Search { farm, today, budget, best: nothing }
  search.tried.add([])
  search.explore([])
  while search.bands.any(band => not band.is_empty()) {
    search.sweep()
    search.polish()
    if search.tried.size >= tries { break }
  }

  search.best.chosen
}

fn Search.sweep(edit self) {
  claim if repairs.stays_safe(old @farm) { succeeds }
  claim identical(@farm, old @farm)

  var band = 0
  while band < @bands.size {
    // Stay in a band for as long as each step leads to something more promising.
    while @bands[band].pop(is_more_promising) is some(from) {
      if from.cost > @budget { continue }
      @explore(from.chosen)
      if not (@bands[band].peek() is some(next) and is_more_promising(next, from)) { break }
    }

    band += 1
  }
}

// Goes on until no neighbour beats the best plan, which leaves it with no needless repair.
fn Search.polish(edit self) {
  claim if repairs.stays_safe(old @farm) { succeeds }
  claim identical(@farm, old @farm)

  loop {
    before = copy @best.chosen
    @explore(before)
    if @best.chosen == before { return }
  }
}

fn Search.explore(edit self, from: [Size]) {
  claim if repairs.stays_safe(old @farm) { succeeds }
  claim identical(@farm, old @farm)

  var fresh = List<List<Size>>()
  for repair in 0..@farm.repairs.size {
    chosen = toggled(from, repair)
    if choices.is_allowed(@farm, @budget, chosen) and @tried.add(chosen) { fresh.push(chosen) }
  }

  trials = trial.of_each(@farm, @today, fresh)
  for tried in take trials { @record(tried) }
}

fn Search.record(edit self, take tried: Trial) {
  if tried.lost == 0 and tried.order() < @best.order() {
    @best = tried
    if tried.shortfall == 0 { @budget = tried.cost }
  }

  // A choice that loses a paddock is kept too, since another repair may win it back.
  band = band_of(tried.cost)
  @bands.grow_to(band + 1, Heap())
  @bands[band].push(tried, is_more_promising)
}

fn toggled(chosen: [Size], repair: Size) -> List<Size> {
  if chosen.has(repair) {
    chosen.filter(each => each != repair)
  } else {
    (chosen + [repair]).sorted()
  }
}

// Each band is a tenth dearer than the one before.
fn band_of(cost: Money) -> Size {
  (F64(cost.units).log1p() / 1.1.ln()).floor().to_int() else panic("a cost isn't negative")
}

fn is_more_promising(a: Trial, b: Trial) -> Bool {
  (a.lost - a.restored, a.shortfall, a.cost.units)
    < (b.lost - b.restored, b.shortfall, b.cost.units)
}
