// Splits an innings into the spells that each pair of batters had together.
import ./deliveries { Delivery, dismissals, total_runs }

pub data Share { name: Text, runs: Int = 0 }

pub data Partnership {
  first: Share,  // This batter faced the pair's first delivery.
  second: Share,
  extras: Int = 0,
  balls: Int = 0,
  dismissed: Text? = none,
}

pub fn Partnership.runs(self) -> Int { @first.runs + @second.runs + @extras }

// A partnership ends with a dismissal, or when the pair changes without one, as after a retirement.
fn Partnership.goes_on_with(self, delivery: Delivery) -> Bool {
  @dismissed is none
    and ((delivery.striker == @first.name and delivery.non_striker == @second.name)
      or (delivery.striker == @second.name and delivery.non_striker == @first.name))
}

fn Partnership.add(edit self, delivery: Delivery) {
  edit striker = if delivery.striker == @first.name { @first } else { @second }
  striker.runs += delivery.runs
  @extras += delivery.extras
  if delivery.call.is_legal { @balls += 1 }
  @dismissed = delivery.dismissed
}

spec fn credited_to(name: Str, share: Share) -> Int {
  if share.name == name { share.runs } else { 0 }
}

pub fn partnerships_of(deliveries: [Delivery]) -> List<Partnership> {
  // The three parts of each bar add up to the innings.
  claim result.sum(pair => pair.first.runs + pair.second.runs + pair.extras)
    == total_runs(deliveries)

  // Each dismissal ends a partnership of its own.
  claim result.count(pair => pair.dismissed is not none) == dismissals(deliveries)

  // Nobody is credited with another batter's runs, or with extras.
  claim every name: Text {
    result.sum(pair => credited_to(name, pair.first) + credited_to(name, pair.second))
      == deliveries.sum(delivery => if delivery.striker == name { delivery.runs } else { 0 })
  }

  var pairs = List<Partnership>()
  for delivery in deliveries {
    if pairs.is_empty() or not pairs[pairs.size - 1].goes_on_with(delivery) {
      pairs.push(Partnership {
        first: Share { name: delivery.striker },
        second: Share { name: delivery.non_striker },
      })
    }

    pairs[pairs.size - 1].add(delivery)
  }

  pairs
}
