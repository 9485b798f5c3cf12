import ./samples { acme, crime, day, promise }

// Where the sample promise stands, given its episode's release and its downloads by day.
fn standing_on(today: Int, released: Int?, downloads: [(Int, Int)] = []) -> Standing {
  var catalog = Catalog.new()
  if released is some(on) { catalog.record(samples.released(on, crime("1")), on) }
  for (on, count) in downloads { catalog.record(samples.downloads(on, crime("1"), count), on) }
  Account.new(acme(), promise()).standing(catalog, today)
}

test "while the window has a day left, the rest is on its way" {
  expect standing_on(13, 10, [(10, 500), (13, 200)]).balance.on_its_way == 300
  standing = standing_on(14, 10, [(10, 500), (14, 200)])
  expect standing.status == :counting and standing.spots[0].shortfall is none
  expect standing.balance.delivered == 700 and standing.balance.on_its_way == 0
}

test "a shortfall opens the day after the window, and later downloads don't count" {
  standing = standing_on(15, 10, [(10, 500), (14, 200), (15, 900)])
  expect standing.status == :short
  expect standing.spots[0].shortfall == Shortfall { opened_on: day(15), downloads: 300 }
  expect standing.balance.outstanding == 300 and standing.balance.on_its_way == 0
  expect standing.refund == Refund { due_on: day(35), amount: 15.00 }
}

test "the refund is due on the deadline" {
  expect standing_on(34, 10).status == :short
  expect standing_on(35, 10).status == :refund_due
}

test "downloads beyond the promise are counted but not credited" {
  standing = standing_on(99, 10, [(10, 1200)])
  expect standing.status == :settled and standing.refund is none
  expect standing.spots[0].counted == 1200 and standing.spots[0].credited == 1000
}

test "an early episode moves its window, and a late one doesn't" {
  expect standing_on(13, 8).refund?.due_on == day(33)
  expect standing_on(15, 13, [(14, 10), (15, 10)]).balance.delivered == 10
}

test "an episode that never comes out is late, and then short by everything" {
  expect standing_on(9, none).balance.on_its_way == 1000
  missed = standing_on(each(10, 11), none)
  expect missed.spots[0].state == :late and missed.balance.on_its_way == 0
  expect standing_on(15, none).spots[0].shortfall?.downloads == 1000
  expect standing_on(35, none).refund == Refund { due_on: day(35), amount: 50.00 }
}

test "terms that run past the calendar are refused" {
  huge = Int.max_value()
  terms = each(
    Terms { window_days: huge, make_good_days: 0 },
    Terms { window_days: 1, make_good_days: huge },
  )

  expect Account.new(Contract { ..acme(), terms }, promise()) fails :too_far
}
