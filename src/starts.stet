// The two full choices of repairs that a search pares down from. `fullest` has as many repairs as
// can go together, and `ideal` is the best fence that money could buy.
import parallel
import ./choices
import ./farm { Change, Dollars, Farm, Repair }
import ./joins { Link }
import ./moves { fit_in }
import ./repairs
import ./safety { has_no_join_after, has_no_join_after_any_one }
import ./supply { Supply }
import ./survey { Finding }
import ./trial { Trial }
import ./wiring

// Takes all that's affordable, whether or not it helps. Where the feeds can't all be built, the
// dearest needn't be the ones that work. So each that was left out is tried in place of those that
// it would make a join with.
pub fn fullest(farm: Farm, today: [Finding], budget: Dollars) -> Trial {
  claim if has_no_join_after_any_one(farm) { succeeds and has_no_join_after(farm, result.chosen) }

  var best = trial.of(farm, today, all_affordable(farm, budget))
  others = best.chosen.filter(repair => not repairs.is_feed(farm.repairs[repair].change))
  feeds = choices.by_price(farm, budget).within
    .filter(repair => repairs.is_feed(farm.repairs[repair].change))

  // A feed gives way to a join and never to a price, so the moves are made as if all were free.
  unpriced = Farm { ..farm, repairs: farm.repairs.map(repair => Repair { ..repair, cost: 0 }) }
  for feed in feeds {
    if best.chosen.has(feed) { continue }

    built = feeds.filter(each => best.chosen.has(each))
    unbuilt = feeds.filter(each => each != feed and not built.has(each))
    for swapped in moves.make(unpriced, built, [feed]) {
      chosen = (copy others + fit_in(unpriced, swapped, unbuilt)).sorted()
      if not choices.is_allowed(farm, moves.no_limit, chosen) { continue }
      next = trial.of(farm, today, chosen)
      if next.order_as_step() < best.order_as_step() { best = next }
    }
  }

  best
}

// Every repair that the budget would cover by itself, with the dearest of any that clash.
fn all_affordable(farm: Farm, budget: Dollars) -> List<Size> {
  claim if has_no_join_after_any_one(farm) { has_no_join_after(farm, result) }

  affordable = choices.by_price(farm, budget).within
  fit_in(farm, [], affordable.sorted_by(each => -farm.repairs[each].cost.units))
}

// `tries` is how many it took.
pub data Ideal { best: Trial, tries: Int }

type Climber { farm: read Farm, today: [Finding], tries: Int = 0 }

// Looks for the repairs that would restore the most paddocks if there were money for all of them.
//
// That isn't simply every repair. Rival feeds and replacements can't all be bought, and closing the
// switch to a swamp can drag a whole block down, and make the best feed look like the worst. But
// clearing a live wire never lowers a voltage. So it clears them all, and only weighs the other
// repairs, which are its options.
//
// It leaves out any repair that's over the budget by itself. It always finishes a climb, so it may
// go over `tries`.
pub fn ideal(farm: Farm, today: [Finding], budget: Dollars, tries: Int) -> Ideal {
  claim if has_no_join_after_any_one(farm) {
    succeeds and has_no_join_after(farm, result.best.chosen)
  }

  supplies = supply.trace(farm)
  affordable = choices.by_price(farm, budget).within
  sprays = affordable.filter(repair => is_harmless(farm, supplies, farm.repairs[repair].change))
  options = affordable.filter(repair => not sprays.has(repair))

  var climber = Climber { farm, today }
  var best = trial.of(farm, today, fit_in(farm, [], sprays))
  for _, of_fence in by_fence(farm, options) {
    share = tries / options.size * of_fence.size
    best = climber.try_all(best.chosen, of_fence, budget, share)
      else climber.search(best.chosen, of_fence, share)
  }

  Ideal { best, tries: climber.tries }
}

// Weeds on an earth wire help to earth it.
fn is_harmless(farm: Farm, supplies: [Supply], change: Change) -> Bool {
  change is :clear(runs) and runs.all(run => supplies[farm.runs[run].ends.from] is not :earth(_))
}

// Fences that no switch or proposed run could connect have no effect on each other, so their
// options can be settled one fence at a time.
fn by_fence(farm: Farm, options: [Size]) -> Map<Size, List<Size>> {
  var links = wiring.all_links(farm)
  for energizer in farm.energizers {
    links.push(Link { from: energizer.live, to: energizer.earth })
  }

  for repair in options {
    posts = repairs.sites(farm, farm.repairs[repair].change)
    for post in posts { links.push(Link { from: posts[0], to: post }) }
    if farm.repairs[repair].change is :run(run) { links.push(run.ends) }
  }

  fence_of = joins.groups(farm.posts.size, links)
  options.group_by(repair => fence_of[repairs.sites(farm, farm.repairs[repair].change)[0]])
}

// Adds the best set of the options to `settled`, or returns none if there are over `limit` sets.
fn Climber.try_all(
  edit self,
  settled: [Size],
  options: [Size],
  budget: Dollars,
  limit: Int,
) -> Trial? {
  proved require wiring.has_no_join(@farm)
  claim if can_climb_from(old @farm, settled) {
    succeeds and if result is some(best) { can_climb_from(@farm, best.chosen) }
  }

  claim identical(@farm, old @farm)

  on_offer = Farm { ..@farm, repairs: options.map(repair => @farm.repairs[repair]) }
  sets = try choices.all(on_offer, budget, limit)
  @tries += sets.size
  candidates = sets.map(set => fit_in(@farm, settled, set.map(i => options[i])))
  trial.of_each(@farm, @today, candidates)
    .min_by(tried => (tried.order_as_fence(), tried.cost.units))
}

// Climbs from the fence as it's wired today, so a swamp is only ever let in on its merits.
//
// A climb stops short where a move only pays after others, as a better feed may once a swamp is
// shut off again. So it then forces each change of wiring in turn, and climbs on from there.
fn Climber.search(edit self, settled: [Size], options: [Size], tries: Int) -> Trial {
  claim if can_climb_from(old @farm, settled) { succeeds and can_climb_from(@farm, result.chosen) }
  claim identical(@farm, old @farm)

  before = @tries
  singles: List<List<Size>> = options.map(repair => [repair])
  all_moves = singles + moves.routes(@farm, options)
  upkeep = options.filter(repair => not is_wiring(@farm.repairs[repair].change))
  var best = @climb(trial.of(@farm, @today, fit_in(@farm, settled, upkeep)), all_moves)

  forced_moves = all_moves.filter(move => is_wiring(@farm.repairs[move[0]].change))
  var turn = 0, last_gain = 0
  while turn - last_gain < forced_moves.size and best.shortfall > 0 and @tries - before < tries {
    move = forced_moves[turn % forced_moves.size]
    turn += 1
    next = @climb(step(@farm, @today, best, move), all_moves, held: move)
    if next.order_as_fence() < best.order_as_fence() {
      best = @climb(next, all_moves)
      last_gain = turn
    }
  }

  best
}

// Says that it changes what's powered, or by what.
fn is_wiring(change: Change) -> Bool {
  change is :close(_) | :replace(_, _) or repairs.is_feed(change)
}

// Makes moves until none does any good, but leaves the `held` repairs as they are.
fn Climber.climb(edit self, take from: Trial, all_moves: [List<Size>], held: [Size] = []) -> Trial {
  claim if can_climb_from(old @farm, (old from).chosen) {
    succeeds and can_climb_from(@farm, result.chosen)
  }

  claim identical(@farm, old @farm)

  loop {
    invariant if can_climb_from(@farm, (old from).chosen) { can_climb_from(@farm, from.chosen) }

    orders = parallel.map(all_moves, move => step(@farm, @today, from, move, held).order_as_fence())
    gains = List
      .filled_by(orders.size, i => (orders[i], i))
      .filter(gain => gain.0 < from.order_as_fence())
    @tries += all_moves.size + gains.size
    if gains.is_empty() { return from }

    // The best move goes first. Each of the others is tried again, and made if it still helps.
    for (_, i) in gains.sorted() {
      next = step(@farm, @today, from, all_moves[i], held)
      if next.order_as_fence() < from.order_as_fence() { from = next }
    }
  }
}

// Where a move leads, for better or worse. It isn't made if it would disturb what's `held`.
fn step(farm: Farm, today: [Finding], from: Trial, move: [Size], held: [Size] = []) -> Trial {
  claim if can_climb_from(farm, from.chosen) { succeeds and can_climb_from(farm, result.chosen) }

  candidates = moves.make(farm, from.chosen, move)
    .filter(chosen => held.all(repair => chosen.has(repair) == from.chosen.has(repair)))
  trial.of_each(farm, today, candidates).min_by(tried => tried.order_as_fence()) else from
}

// Says that neither these repairs nor any one by itself would make a join, so no try is refused.
spec fn can_climb_from(farm: Farm, chosen: [Size]) -> Bool {
  has_no_join_after_any_one(farm) and has_no_join_after(farm, chosen)
}
