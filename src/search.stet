// Looks for a good plan when there are too many choices to try them all.
//
// It steps from a choice to its neighbours, which have one repair more or one fewer. Choices wait
// their turn in bands of similar cost, and it sweeps from the cheapest band to the dearest, taking
// the most promising of each. So one big purchase can't crowd out several small ones that do more.
//
// Some repairs only pay off together, as a switch does with clearing all the weeds behind it, and
// no step toward them looks promising. So it first seeds the bands from the other end, by starting
// with a full choice and paring it down. There are two such starts, both in starts.stet. It always
// pares down the ideal one. If there are tries to spare, it pares down the fullest too, which on a
// tight budget may end somewhere better.
import ./choices
import ./farm { Dollars, Farm, Money }
import ./repairs { is_feed }
import ./safety { has_no_join_after, has_no_join_after_any_one }
import ./starts
import ./supply
import ./survey { Finding }
import ./trial { Trial }

// A long list is pared by one part in this many, which takes about as many tries for each repair.
const cuts = 50

// The ideal start may take one try in this many, which leaves most of them for the sweeps.
const ideal_share = 4

// However few tries there are, it may take this many for each repair. One pass of a climb takes
// about one for each, so that's enough for several passes.
const least_ideal_tries_per_repair = 10

type Search {
  farm: read Farm,
  today: [Finding],
  budget: Dollars,  // lowered once a plan restores every paddock, as nothing dearer could beat it
  best: Trial,
  tried: Set<List<Size>> = Set(),
  bands: List<Heap<Trial>> = [],
}

// It always finishes a sweep, so it may go over `tries`.
pub fn propose(farm: Farm, today: [Finding], budget: Dollars, tries: Int) -> List<Size> {
  claim if has_no_join_after_any_one(farm) { succeeds }

  nothing = trial.of(farm, today, [])
  var search = Search { farm, today, budget, best: nothing }
  search.tried.add([])
  search.explore([])

  for_ideal = max(tries / ideal_share, least_ideal_tries_per_repair * farm.repairs.size)
  ideal = starts.ideal(farm, today, budget, for_ideal)
  search.pare_down(ideal.best)
  var for_sweeps = tries - ideal.tries

  // The second start is only made if the sweeps would still get as many tries as it takes.
  for_fullest = cuts * farm.repairs.size
  if for_sweeps - for_fullest >= for_fullest {
    search.pare_down(starts.fullest(farm, today, budget))
    for_sweeps -= for_fullest
  }

  while search.bands.any(band => not band.is_empty()) {
    search.sweep()
    search.polish()
    if search.tried.size >= for_sweeps { break }
  }

  search.best.chosen
}

// Goes from a full choice to the empty one, giving up whatever would be missed least.
fn Search.pare_down(edit self, take from: Trial) {
  claim if has_no_join_after_any_one(old @farm)
      and has_no_join_after(old @farm, (old from).chosen) {
    succeeds
  }

  claim identical(@farm, old @farm)

  @consider(from)
  while not from.chosen.is_empty() {
    invariant if has_no_join_after(@farm, (old from).chosen) {
      has_no_join_after(@farm, from.chosen)
    }

    fewer = from.chosen.map(repair => without(@farm, from.chosen, repair))
    losses = trial.of_each(@farm, @today, fewer).map(next => loss(@farm, @budget, from, next))
    ranked = List.filled_by(losses.size, i => (losses[i], from.chosen[i])).sorted()

    // A long list is cut by several at a time, so that the tries don't grow as its square. Each is
    // tried again first, since it may have been spare only while another was there.
    spare = ranked[..ranked.size.ceil_div(cuts)]
    (bearable, _) = spare[spare.size - 1]
    for (_, repair) in spare {
      next = trial.of(@farm, @today, without(@farm, from.chosen, repair))
      if loss(@farm, @budget, from, next) > bearable { continue }
      from = next
      @consider(from)
    }
  }
}

// Giving up a switch or a feed also saves whatever was to be spent on the wire that it fed.
fn without(farm: Farm, chosen: [Size], repair: Size) -> List<Size> {
  claim if has_no_join_after(farm, chosen) { has_no_join_after(farm, result) } by {
    safety.fewer_make_no_join(farm, result, chosen)
  }

  rest = chosen.filter(each => each != repair)
  change = farm.repairs[repair].change
  if change is not :close(_) and not is_feed(change) { return rest }

  supplies = supply.trace(repairs.apply(farm, rest))
  rest.filter(
    each => repairs.sites(farm, farm.repairs[each].change).any(post => supplies[post] is not :dead)
  )
}

// How much a repair would be missed. One that the farm is better without is lowest. Then they go by
// fewest of today's paddocks lost, least harm for each cent saved, and most saved.
fn loss(farm: Farm, budget: Money, before: Trial, after: Trial) -> (Bool, Int, F64, Int) {
  // A paddock that fails counts as 1, and up to 1 more for how far it falls short.
  harm = F64((before.restored - before.lost) - (after.restored - after.lost))
    + F64(after.shortfall - before.shortfall) / F64(farm.target_volts)

  // A big cut gets no credit for going past the budget, or it would skip the plans that just fit.
  needed = if before.cost > budget { before.cost - budget } else { before.cost }
  saved = min(before.cost - after.cost, needed).units
  (harm >= 0.0, after.lost - before.lost, harm / F64(max(saved, 1)), -saved)
}

fn Search.sweep(edit self) {
  claim if has_no_join_after_any_one(old @farm) { succeeds }
  claim identical(@farm, old @farm)

  var band = 0
  while band < @bands.size {
    // Stay in a band for as long as each step leads to something more promising.
    while @bands[band].pop(is_more_promising) is some(from) {
      if from.cost > @budget { continue }
      @explore(from.chosen)
      if not (@bands[band].peek() is some(next) and is_more_promising(next, from)) { break }
    }

    band += 1
  }
}

// Goes on until no neighbour beats the best plan, which leaves it with no needless repair.
fn Search.polish(edit self) {
  claim if has_no_join_after_any_one(old @farm) { succeeds }
  claim identical(@farm, old @farm)

  loop {
    before = copy @best.chosen
    @explore(before)
    if @best.chosen == before { return }
  }
}

fn Search.explore(edit self, from: [Size]) {
  claim if has_no_join_after_any_one(old @farm) { succeeds }
  claim identical(@farm, old @farm)

  var fresh = List<List<Size>>()
  for repair in 0..@farm.repairs.size {
    chosen = toggled(from, repair)
    if choices.is_allowed(@farm, @budget, chosen) and @tried.add(chosen) { fresh.push(chosen) }
  }

  trials = trial.of_each(@farm, @today, fresh)
  for tried in take trials { @record(tried) }
}

fn Search.consider(edit self, tried: Trial) {
  if tried.cost <= @budget and @tried.add(tried.chosen) { @record(tried) }
}

fn Search.record(edit self, take tried: Trial) {
  if tried.lost == 0 and tried.order_as_plan() < @best.order_as_plan() {
    @best = tried
    if tried.shortfall == 0 { @budget = tried.cost }
  }

  // A choice that loses a paddock is kept too, since another repair may win it back.
  band = band_of(tried.cost)
  @bands.grow_to(band + 1, Heap())
  @bands[band].push(tried, is_more_promising)
}

fn toggled(chosen: [Size], repair: Size) -> List<Size> {
  if chosen.has(repair) {
    chosen.filter(each => each != repair)
  } else {
    (chosen + [repair]).sorted()
  }
}

// Each band is a tenth dearer than the one before.
fn band_of(cost: Money) -> Size {
  (F64(cost.units).log1p() / 1.1.ln()).floor().to_int() else panic("a cost isn't negative")
}

fn is_more_promising(a: Trial, b: Trial) -> Bool { a.order_as_step() < b.order_as_step() }
