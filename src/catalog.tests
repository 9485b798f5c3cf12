const spot = Spot { show: "crime", episode: "1", slot: "mid" }
const episode = EpisodeKey { show: "crime", episode: "1" }

// The episode comes out on day 10, and has 1, 20 and 300 downloads on its first three days.
fn sample() -> Catalog {
  var catalog = Catalog.new()
  catalog.release(episode, 10)
  for at, count in [1, 20, 300] { catalog.set_downloads(episode, 10 + at, count) }
  catalog
}

test "both ends of a range of days are counted" {
  expect sample().downloads(spot, 10, 12) == 321
  expect sample().downloads(spot, 11, 11) == 20
  expect sample().downloads(spot, 12, 11) == 0
}

test "an episode of the same name on another show is another episode" {
  expect sample().release_day(episode) == 10
  expect sample().release_day(EpisodeKey { ..episode, show: "food" }) is none
  expect sample().downloads(Spot { ..spot, show: "food" }, 10, 12) == 0
}

test "only a recount replaces a day's figure" {
  var catalog = sample()
  expect catalog.set_downloads(episode, 11, 50) fails :counted_twice
  catalog.set_downloads(episode, 11, 50, is_recount: true)
  expect catalog.downloads(spot, 10, 12) == 351
}

test "an episode comes out once, and has no downloads before that" {
  var catalog = sample()
  expect catalog.release(episode, 11) fails :released_twice
  expect catalog.set_downloads(episode, 9, 5) fails :not_released
  expect catalog.set_downloads(EpisodeKey { ..episode, episode: "2" }, 10, 5) fails :not_released
}

test "an episode's downloads can reach the largest number, but not pass it" {
  var catalog = sample()
  expect catalog.set_downloads(episode, 13, Int.max_value() - 320) fails :too_large
  catalog.set_downloads(episode, 12, Int.max_value() - 21, is_recount: true)
  expect catalog.downloads(spot, 10, 13) == Int.max_value()
}

test "a reading can go wrong and be fixed any number of times" {
  var catalog = sample()
  for at, count in [4_000, 50_000, 600_000] { catalog.set_downloads(episode, 13 + at, count) }
  for day in [11, 13, 15] {
    catalog.mark_faulty(spot, day - 1)
    catalog.mark_faulty(spot, day)
    catalog.mark_fixed(spot, day)
  }

  expect catalog.downloads(spot, 10, 15) == 604_020
}

test "a later fault that's fixed on its own day spoils nothing" {
  var catalog = sample()
  for day in [11, 12] {
    catalog.mark_faulty(spot, day)
    catalog.mark_fixed(spot, day)
  }

  expect catalog.downloads(spot, 10, 12) == 320 and not catalog.is_faulty(spot)
}
