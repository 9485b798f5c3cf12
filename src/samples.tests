// Values that the tests share.
import time { Date }
import ./catalog { Spot }
import ./contract { Contract, Promise, Terms }
import ./event {
  Answer, Downloads, Event, Offer, Postponement, Reading, Recount, Release, WriteOff,
}

// Day 0 is 1970-01-01, so a test's dates are the same numbers as its days.
pub fn day(number: Int) -> Date { Date.from_day_number(number) }

pub fn crime(episode: Str) -> Spot { Spot { show: "crime", episode, slot: "mid" } }

pub fn food(episode: Str) -> Spot { Spot { show: "food", episode, slot: "mid" } }

// 1,000 downloads for 50.00. If the episode comes out on day 10, its window is days 10 to 14, a
// shortfall opens on day 15, and the refund is due on day 35.
pub fn promise() -> Promise {
  Promise { id: "p", spot: crime("1"), airs_by: day(10), downloads: 1000, price: 50.00 }
}

pub fn acme() -> Contract {
  Contract {
    id: "c",
    sponsor: "Acme",
    terms: Terms { window_days: 5, make_good_days: 20 },
    promises: [promise()],
  }
}

pub fn released(on: Int, spot: Spot) -> Event {
  :released(Release { date: day(on), show: spot.show, episode: spot.episode })
}

pub fn postponed(on: Int, spot: Spot, airs_by: Int) -> Event {
  :postponed(Postponement {
    date: day(on),
    show: spot.show,
    episode: spot.episode,
    airs_by: day(airs_by),
  })
}

pub fn downloads(on: Int, spot: Spot, count: Int) -> Event {
  :downloads(Downloads { date: day(on), show: spot.show, episode: spot.episode, count })
}

// The spot's episode is released, and has these downloads on that day.
pub fn aired(on: Int, spot: Spot, count: Int) -> List<Event> {
  [released(on, spot), downloads(on, spot, count)]
}

pub fn recount(on: Int, spot: Spot, of: Int, count: Int) -> Event {
  :recount(Recount { date: day(on), show: spot.show, episode: spot.episode, day: day(of), count })
}

pub fn faulty(on: Int, spot: Spot) -> Event { :faulty(Reading { date: day(on), spot }) }

pub fn fixed(on: Int, spot: Spot) -> Event { :fixed(Reading { date: day(on), spot }) }

pub fn offered(on: Int, spot: Spot, airs_by: Int, count: Int, to: Str = "p") -> Event {
  :offered(Offer { date: day(on), promise: to, spot, airs_by: day(airs_by), downloads: count })
}

pub fn accepted(on: Int, spot: Spot, to: Str = "p") -> Event {
  :accepted(Answer { date: day(on), promise: to, spot })
}

pub fn withdrawn(on: Int, spot: Spot, to: Str = "p") -> Event {
  :withdrawn(Answer { date: day(on), promise: to, spot })
}

pub fn refunded(on: Int, count: Int, to: Str = "p") -> Event {
  :refunded(WriteOff { date: day(on), promise: to, downloads: count })
}

pub fn waived(on: Int, count: Int, to: Str = "p") -> Event {
  :waived(WriteOff { date: day(on), promise: to, downloads: count })
}
