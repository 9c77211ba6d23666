import ./samples { extra, hit, wicket }

test "the biggest are chosen, extras included, and the others are added up" {
  deliveries = [hit(4), wicket(), hit(1), extra(:bye, 4), wicket(), hit(2), wicket(), hit(6)]
  stands = stands_of(deliveries, 2)
  expect stands.is_chosen == [false, true, false, true]
  expect stands.others == Others { count: 2, runs: 6, balls: 4 }
}

test "of equal runs, fewer legal balls win, and then the earlier partnership" {
  slow: List<Delivery> = [hit(1), hit(1), wicket()]
  wides: List<Delivery> = [extra(:wide), extra(:wide), wicket()]
  quick: List<Delivery> = [hit(2), wicket()]
  deliveries = slow + quick + wides + quick
  expect stands_of(deliveries, 1).is_chosen == [false, false, true, false]
  expect stands_of(deliveries, 2).is_chosen == [false, true, true, false]
  expect stands_of(deliveries, 3).is_chosen == [false, true, true, true]
}

test "all are chosen if there's no limit, or if they're within it" {
  limit: Limit? = each(none, some(3), some(10))
  stands = stands_of([wicket(), wicket(), hit(1)], limit)
  expect stands.is_chosen == [true, true, true]
  expect stands.others == Others {}
  expect stands_of([], limit).is_chosen.is_empty()
}
