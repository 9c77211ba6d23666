// Splits an innings into the spells that each pair of batters had together.
import ./deliveries { Delivery, dismissals, legal_balls, total_runs }

pub data Share { name: Text, runs: Int = 0 }

pub data Partnership {
  first: Share,  // This batter faced the pair's first delivery.
  second: Share,
  extras: Int = 0,
  balls: Int = 0,
  dismissed: Text? = none,
}

pub fn Partnership.runs(self) -> Int { @first.runs + @second.runs + @extras }

// A partnership ends with a dismissal, or when the pair changes without one, as after a retirement.
fn Partnership.goes_on_with(self, delivery: Delivery) -> Bool {
  @dismissed is none
    and ((delivery.striker == @first.name and delivery.non_striker == @second.name)
      or (delivery.striker == @second.name and delivery.non_striker == @first.name))
}

fn Partnership.add(edit self, delivery: Delivery) {
  edit striker = if delivery.striker == @first.name { @first } else { @second }
  striker.runs += delivery.runs
  @extras += delivery.extras
  if delivery.call.is_legal { @balls += 1 }
  @dismissed = delivery.dismissed
}

spec fn credited_to(name: Str, share: Share) -> Int {
  if share.name == name { share.runs } else { 0 }
}

// Two deliveries in a row are in one spell if the first took no wicket and the same two batted.
spec fn is_same_spell(earlier: Delivery, later: Delivery) -> Bool {
  batters = (earlier.striker, earlier.non_striker)
  earlier.dismissed is none
    and (batters == (later.striker, later.non_striker)
      or batters == (later.non_striker, later.striker))
}

// Cuts an innings wherever a spell ends.
spec fn spells(deliveries: [Delivery]) -> [[Delivery]] {
  claim result.is_empty() == deliveries.is_empty()

  last = deliveries.last() else return []
  earlier = deliveries[..deliveries.size - 1]
  before = spells(earlier)
  if earlier.last() is some(previous) and is_same_spell(previous, last) {
    before[..before.size - 1] + [before[before.size - 1] + [last]]
  } else {
    before + [[last]]
  }
}

spec fn is_record_of(pair: Partnership, spell: [Delivery]) -> Bool {
  not spell.is_empty()
    and pair.first.name == spell[0].striker
    and pair.second.name == spell[0].non_striker
    and pair.first.runs
      == spell.sum(delivery => if delivery.striker == pair.first.name { delivery.runs } else { 0 })
    and pair.extras == spell.sum(delivery => delivery.extras)
    and pair.first.runs + pair.second.runs + pair.extras == total_runs(spell)
    and pair.balls == legal_balls(spell)
    and pair.dismissed == spell[spell.size - 1].dismissed
}

pub fn partnerships_of(deliveries: [Delivery]) -> List<Partnership> {
  // The three parts of each bar add up to the innings.
  claim result.sum(pair => pair.first.runs + pair.second.runs + pair.extras)
    == total_runs(deliveries)

  // No wide or no-ball is among their balls.
  claim result.sum(pair => pair.balls) == legal_balls(deliveries)

  // There's one for each spell, with the batters, runs, balls and wicket of just that spell.
  claim result.size == spells(deliveries).size
  claim every at, pair in result { is_record_of(pair, spells(deliveries)[at]) }

  // Each dismissal ends a partnership of its own.
  claim result.count(pair => pair.dismissed is not none) == dismissals(deliveries)

  // Nobody is credited with another batter's runs, or with extras.
  claim every name: Text {
    result.sum(pair => credited_to(name, pair.first) + credited_to(name, pair.second))
      == deliveries.sum(delivery => if delivery.striker == name { delivery.runs } else { 0 })
  }

  var pairs = List<Partnership>()
  for at, delivery in deliveries {
    invariant pairs.size == spells(deliveries[..at]).size
    invariant if at > 0 {
      pair = pairs[pairs.size - 1]
      previous = deliveries[at - 1]
      pair.dismissed == previous.dismissed
        and ((pair.first.name == previous.striker and pair.second.name == previous.non_striker)
          or (pair.second.name == previous.striker and pair.first.name == previous.non_striker))
    }

    invariant every number, pair in pairs { is_record_of(pair, spells(deliveries[..at])[number]) }

    if pairs.is_empty() or not pairs[pairs.size - 1].goes_on_with(delivery) {
      pairs.push(Partnership {
        first: Share { name: delivery.striker },
        second: Share { name: delivery.non_striker },
      })
    }

    pairs[pairs.size - 1].add(delivery)
  }

  pairs
}
