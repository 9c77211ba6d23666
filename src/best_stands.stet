// Picks the partnerships of an innings that get a bar of their own, and adds up the others.
import ./deliveries { Delivery, legal_balls, total_runs }
import ./partnerships { Partnership, partnerships_of }

pub type Limit = Int where 1 <= it <= 10

// The partnerships that share one bar, so that the bars still add up to the innings.
pub data Others { count: Int = 0, runs: Int = 0, balls: Int = 0 }

// `pairs` has every partnership, in order of play, and `is_chosen` has an item for each.
pub data Stands { pairs: List<Partnership>, is_chosen: List<Bool>, others: Others }

spec fn runs_of(pair: Partnership) -> Int { pair.first.runs + pair.second.runs + pair.extras }

// The partnership at `a` ranks above the one at `b`: by more runs, fewer balls, or coming first.
spec fn outranks(pairs: [Partnership], a: Int, b: Int) -> Bool {
  if runs_of(pairs[a]) != runs_of(pairs[b]) { return runs_of(pairs[a]) > runs_of(pairs[b]) }
  if pairs[a].balls != pairs[b].balls { return pairs[a].balls < pairs[b].balls }
  a < b
}

spec fn are_the_best(pairs: [Partnership], is_chosen: [Bool]) -> Bool {
  is_chosen.size == pairs.size and every a in 0..pairs.size {
    every b in 0..pairs.size {
      if is_chosen[a] and not is_chosen[b] { outranks(pairs, a, b) }
    }
  }
}

// Of two with equal runs and balls, this takes the earlier.
fn biggest_left(pairs: [Partnership], is_chosen: [Bool]) -> Int? {
  require is_chosen.size == pairs.size
  claim match result {
    some(best) => 0 <= best < pairs.size
      and not is_chosen[best]
      and every at in 0..pairs.size { is_chosen[at] or at == best or outranks(pairs, best, at) }
    none => every flag in is_chosen { flag }
  }

  var best: Int? = none
  for at, pair in pairs {
    if is_chosen[at] { continue }
    if best is some(leader) and not is_bigger(pair, pairs[leader]) { continue }
    best = at
  }

  best
}

fn is_bigger(pair: Partnership, other: Partnership) -> Bool {
  pair.runs() > other.runs() or (pair.runs() == other.runs() and pair.balls < other.balls)
}

fn choose(pairs: [Partnership], limit: Limit) -> List<Bool> {
  claim are_the_best(pairs, result)
  claim result.count(flag => flag) == min(limit, pairs.size)

  var is_chosen = List.filled(pairs.size, false)
  for _ in 0..limit {
    next = biggest_left(pairs, is_chosen) else break
    is_chosen[next] = true
  }

  is_chosen
}

spec fn chosen_runs(pairs: [Partnership], is_chosen: [Bool]) -> Int {
  range_list(0, pairs.size)
    .sum(at => if is_chosen.get(at) == true { runs_of(pairs[at]) } else { 0 })
}

spec fn chosen_balls(pairs: [Partnership], is_chosen: [Bool]) -> Int {
  range_list(0, pairs.size).sum(at => if is_chosen.get(at) == true { pairs[at].balls } else { 0 })
}

// With no limit, every partnership is chosen.
pub fn stands_of(deliveries: [Delivery], limit: Limit?) -> Stands {
  claim result.pairs == partnerships_of(deliveries)

  // As many are chosen as the limit allows, and each ranks above every one that isn't.
  claim are_the_best(result.pairs, result.is_chosen)
  claim result.is_chosen.count(flag => flag)
    == if limit is some(most) { min(most, result.pairs.size) } else { result.pairs.size }

  // Whatever breaks a tie, no partnership is passed over for one with fewer runs.
  claim every a, chosen in result.pairs {
    every b, left in result.pairs {
      if result.is_chosen[a] and not result.is_chosen[b] { runs_of(chosen) >= runs_of(left) }
    }
  }

  // The chosen ones and the others add up to the innings, so nothing is lost or counted twice.
  claim result.is_chosen.count(flag => flag) + result.others.count == result.pairs.size
  claim chosen_runs(result.pairs, result.is_chosen) + result.others.runs == total_runs(deliveries)
  claim chosen_balls(result.pairs, result.is_chosen) + result.others.balls
    == legal_balls(deliveries)

  pairs = partnerships_of(deliveries)
  is_chosen = if limit is some(most) { choose(pairs, most) } else { List.filled(pairs.size, true) }
  var others = Others {}
  for at, pair in pairs {
    if is_chosen[at] { continue }
    others.count += 1
    others.runs += pair.runs()
    others.balls += pair.balls
  }

  Stands { pairs, is_chosen, others }
}
