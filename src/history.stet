// What events say, read straight from them. Only claims use these, to tie what the ledger keeps to
// what it was told.
import ./account { Booking }
import ./catalog { Day, EpisodeKey, Spot }
import ./contract { Promise }
import ./event { Event, Offer, Postponement }
import ./rules { Sale, episode_of }
import ./standing { SpotStanding, Standing }

// The episode that an event is about, if it's about a whole one.
pub spec fn episode_named(event: Event) -> EpisodeKey? {
  match event {
    :released(e) => EpisodeKey { show: e.show, episode: e.episode }
    :postponed(e) => EpisodeKey { show: e.show, episode: e.episode }
    :downloads(e) => EpisodeKey { show: e.show, episode: e.episode }
    :recount(e) => EpisodeKey { show: e.show, episode: e.episode }
    else => none
  }
}

pub spec fn is_about(event: Event, episode: EpisodeKey) -> Bool { episode_named(event) == episode }

pub spec fn release_day(events: [Event], episode: EpisodeKey) -> Day? {
  last = try events.last()
  match last {
    :released(e) if is_about(last, episode) => e.date.day_number()
    else => release_day(events[..events.size - 1], episode)
  }
}

// The day that the episode's latest postponement gave.
pub spec fn postponed_to(events: [Event], episode: EpisodeKey) -> Day? {
  last = try events.last()
  match last {
    :postponed(e) if is_about(last, episode) => e.airs_by.day_number()
    else => postponed_to(events[..events.size - 1], episode)
  }
}

// The latest figure that was given for the episode on that day, or 0.
pub spec fn figure(events: [Event], episode: EpisodeKey, day: Int) -> Int {
  claim result >= 0

  last = events.last() else return 0
  match last {
    :downloads(e) if is_about(last, episode) and e.date.day_number() == day => e.count
    :recount(e) if is_about(last, episode) and e.day.day_number() == day => e.count
    else => figure(events[..events.size - 1], episode, day)
  }
}

// A figure was given for the episode on that day, even if it was 0.
pub spec fn has_figure(events: [Event], episode: EpisodeKey, day: Int) -> Bool {
  events.any(event => match event {
    :downloads(e) => is_about(event, episode) and e.date.day_number() == day
    :recount(e) => is_about(event, episode) and e.day.day_number() == day
    else => false
  })
}

// How many days from `first` through `last` the episode was out on, and has no figure for.
pub spec fn missing_days(events: [Event], episode: EpisodeKey, first: Int, last: Int) -> Int {
  released = release_day(events, episode) else return 0
  range_list(max(first, released), last + 1).count(day => not has_figure(events, episode, day))
}

// A first fault spoils every day, and one that follows a fix spoils the days from its own on. A fix
// mends the days from its own on.
pub spec fn is_read_properly(events: [Event], spot: Spot, day: Int) -> Bool {
  last = events.last() else return true
  earlier = events[..events.size - 1]
  was_proper = is_read_properly(earlier, spot, day)
  match last {
    :faulty(e) if e.spot == spot and not is_faulty(earlier, spot) =>
      has_had_fault(earlier, spot) and day < e.date.day_number() and was_proper
    :fixed(e) if e.spot == spot => day >= e.date.day_number() or was_proper
    else => was_proper
  }
}

pub spec fn has_had_fault(events: [Event], spot: Spot) -> Bool {
  events.any(event => event is :faulty(e) and e.spot == spot)
}

// The spot has a fault that hasn't been fixed.
pub spec fn is_faulty(events: [Event], spot: Spot) -> Bool {
  last = events.last() else return false
  match last {
    :faulty(e) if e.spot == spot => true
    :fixed(e) if e.spot == spot => false
    else => is_faulty(events[..events.size - 1], spot)
  }
}

// The paid spots, and then the offers that haven't been withdrawn, for one of these sales.
pub spec fn bookings(events: [Event], sales: [Sale], sold: Sale) -> [Booking] {
  last = events.last() else return rules.paid_bookings(sold.promise)
  earlier = events[..events.size - 1]
  before = bookings(earlier, sales, sold)
  promise = sold.promise
  match last {
    :postponed(e) => with_postponement(before, e, window_starts(earlier, before, sold), sold)
    :offered(e) if e.promise == promise.id => {
      episode = episode_of(e.spot)
      is_sponsor_there = any other in sales {
        other.sponsor == sold.sponsor and has_spot_in(bookings(earlier, sales, other), episode)
      }

      before + [booking_for(e, promise, is_sponsor_there, postponed_to(earlier, episode))]
    }
    :accepted(e) if e.promise == promise.id => with_acceptance(before, e.spot)
    :withdrawn(e) if e.promise == promise.id => before.filter(booking => booking.spot != e.spot)
    else => before
  }
}

pub spec fn has_spot_in(booked: [Booking], episode: EpisodeKey) -> Bool {
  booked.any(booking => episode_of(booking.spot) == episode)
}

pub spec fn window_starts(events: [Event], booked: [Booking], sold: Sale) -> [Int] {
  range_list(0, booked.size).map(at => {
    released = release_day(events, episode_of(booked[at].spot))
    rules.window_start(at, rules.air_day(booked[at]), released, sold)
  })
}

// A postponement applies to a promise only if it's dated before that promise's refund date.
pub spec fn with_postponement(
  before: [Booking],
  e: Postponement,
  starts: [Int],
  sold: Sale,
) -> [Booking] {
  applies = rules.is_before_refund_date(e.date.day_number(), before, starts, sold)
  before.map(booking => if applies and is_about(:postponed(e), episode_of(booking.spot)) {
    Booking { ..booking, postponed_to: e.airs_by.day_number() }
  } else {
    booking
  })
}

pub spec fn with_acceptance(before: [Booking], spot: Spot) -> [Booking] {
  before.map(booking => if booking.spot == spot {
    Booking { ..booking, is_accepted: true }
  } else {
    booking
  })
}

// What an offer books. `is_sponsor_there` says that the sponsor already has a spot in its episode.
pub spec fn booking_for(
  offer: Offer,
  promise: Promise,
  is_sponsor_there: Bool,
  new_date: Day?,
) -> Booking {
  is_on_paid_show = rules.is_paid_show(offer.spot.show, promise)
  Booking {
    spot: offer.spot,
    airs_by: offer.airs_by.day_number(),
    postponed_to: new_date,
    expected: offer.downloads,
    needs_acceptance: is_sponsor_there or not is_on_paid_show,
  }
}

// The downloads that the event refunds for this promise.
pub spec fn refunded_by(event: Event, promise: Str) -> Int {
  if event is :refunded(refund) and refund.promise == promise { refund.downloads } else { 0 }
}

pub spec fn waived_by(event: Event, promise: Str) -> Int {
  if event is :waived(waiver) and waiver.promise == promise { waiver.downloads } else { 0 }
}

pub spec fn proper_downloads(events: [Event], spot: Spot, first: Int, last: Int) -> Int {
  range_list(first, last + 1).sum(day => {
    if is_read_properly(events, spot, day) { figure(events, episode_of(spot), day) } else { 0 }
  })
}

// A spot counts the downloads so far in its window that had the ad read properly, given consent.
pub spec fn has_right_count(line: SpotStanding, events: [Event], today: Day) -> Bool {
  last = min(line.last_day.day_number(), today)
  proper = proper_downloads(events, line.spot, line.first_day.day_number(), last)
  line.counted == if rules.is_agreed(line) { proper } else { 0 }
}

pub spec fn has_right_missing_days(line: SpotStanding, events: [Event]) -> Bool {
  missing = missing_days(
    events,
    episode_of(line.spot),
    line.first_day.day_number(),
    line.last_day.day_number(),
  )
  rules.gives_missing_days(line, missing)
}

// This is where the promise stands after these events, at the end of the day.
pub spec fn is_standing_after(
  events: [Event],
  sales: [Sale],
  standing: Standing,
  sold: Sale,
  today: Day,
) -> Bool {
  booked = bookings(events, sales, sold)
  rules.keeps_terms(standing, sold, today)
    and standing.balance.refunded == events.sum(event => refunded_by(event, sold.promise.id))
    and standing.balance.waived == events.sum(event => waived_by(event, sold.promise.id))
    and standing.spots.size == booked.size
    and rules.books_paid_spots(booked, sold.promise)
    and every at, line in standing.spots {
      released = release_day(events, episode_of(line.spot))
      airs_by = rules.air_day(booked[at])
      rules.is_line_of(line, booked[at], rules.window_start(at, airs_by, released, sold))
        and rules.has_right_state(
          line,
          airs_by,
          released is not none,
          is_faulty(events, line.spot),
          today,
        )
        and has_right_count(line, events, today)
        and has_right_missing_days(line, events)
    }
}
