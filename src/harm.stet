// What must never happen to a sponsor. These are worded from the sponsor's side, and don't work out
// an answer as rules.stet does, so they can catch a mistake in the rules themselves. Only claims
// use them. The lemmas that prove them are in lemmas/harm.stet, which an owner needn't read.
part lemmas/harm

import time { Date }
import ./account { Booking }
import ./catalog { Catalog, Day, EpisodeKey, Spot }
import ./contract { Promise }
import ./event { Event }
import ./history { is_about }
import ./rules { Sale, episode_of, share_episode }
import ./standing { SpotStanding, Standing }

// --- What a report never says of one promise ---

// The nine that follow, none of which needs the events to be in order.
pub spec fn is_harmless(standing: Standing, sold: Sale, events: [Event], date: Date) -> Bool {
  opaque
  known = events.filter(event => event.date() <= date)
  credits_only_real_downloads(standing, known)
    and credits_only_with_consent(standing, sold.promise, known)
    and repeats_only_with_consent(standing, sold.promise, known)
    and writes_off_only_as_told(standing, sold.promise, known)
    and refunds_in_time(standing, sold)
    and gives_no_false_hope(standing, known, date)
    and excuses_no_missed_minimum(standing, sold.promise)
    and owes_nothing_once_met(standing, sold.promise)
    and waits_for_paid_windows(standing, sold, date)
}

// No spot is credited with more than all the figures that were given for its episode.
spec fn credits_only_real_downloads(standing: Standing, events: [Event]) -> Bool {
  every line in standing.spots {
    line.credited <= events.sum(event => reported(event, episode_of(line.spot)))
  }
}

// No spot on another show is credited, unless the sponsor accepted it.
spec fn credits_only_with_consent(standing: Standing, promise: Promise, events: [Event]) -> Bool {
  every line in standing.spots {
    if line.credited > 0 and not rules.is_paid_show(line.spot.show, promise) {
      accepts(events, promise, line.spot)
    }
  }
}

// An episode's downloads aren't credited to a promise again, unless the sponsor accepted that.
spec fn repeats_only_with_consent(standing: Standing, promise: Promise, events: [Event]) -> Bool {
  every at, line in standing.spots {
    every earlier in standing.spots[..at] {
      is_repeat = share_episode(line.spot, earlier.spot)
      if is_repeat and line.credited > 0 { accepts(events, promise, line.spot) }
    }
  }
}

// No refund or waiver is lost, taken twice or made up.
spec fn writes_off_only_as_told(standing: Standing, promise: Promise, events: [Event]) -> Bool {
  standing.balance.refunded == events.sum(event => history.refunded_by(event, promise.id))
    and standing.balance.waived == events.sum(event => history.waived_by(event, promise.id))
}

// Whatever is outstanding has a refund, on a date that nothing in the history can put off.
pub spec fn refunds_in_time(standing: Standing, sold: Sale) -> Bool {
  refund = standing.refund else return standing.balance.outstanding == 0
  refund.due_on.day_number() <= rules.latest_deadline(sold.promise, sold.terms)
}

// If a sponsor is told that downloads are on their way, there's a whole day left for them before
// the refund is due, and a spot for them that has aired, or hasn't yet missed its date or a new
// one.
spec fn gives_no_false_hope(standing: Standing, events: [Event], date: Date) -> Bool {
  standing.balance.on_its_way == 0
    or (standing.refund is some(refund)
      and refund.due_on.day_number() > date.day_number() + 1
      and standing.spots.any(line => {
        line.last_day > date and has_aired_or_may(line, events, date)
      }))
}

// What the paid spots lack of their minimums stays outstanding until replacements, refunds or
// waivers cover it, however well the other paid spots do.
spec fn excuses_no_missed_minimum(standing: Standing, promise: Promise) -> Bool {
  balance = standing.balance
  made_good = rules.replacement_lines(standing, promise).sum(line => line.credited)
  balance.outstanding + made_good + balance.refunded + balance.waived
    >= rules.paid_lines(standing, promise).sum(line => max(line.minimum - line.counted, 0))
}

// Paid spots that count the total between them, each with its minimum, leave nothing owed.
spec fn owes_nothing_once_met(standing: Standing, promise: Promise) -> Bool {
  paid = rules.paid_lines(standing, promise)
  is_met = paid.sum(line => line.counted) >= rules.total(promise)
    and paid.all(line => line.counted >= line.minimum)
  not is_met
    or (standing.balance.outstanding == 0
      and standing.refund is none
      and standing.status is :settled)
}

// No refund is due, or is said to be coming, before each paid spot has had its whole window.
spec fn waits_for_paid_windows(standing: Standing, sold: Sale, date: Date) -> Bool {
  every line in rules.paid_lines(standing, sold.promise) {
    closes = line.first_day.day_number() + sold.terms.window_days
    (standing.refund is not some(refund) or refund.due_on.day_number() >= closes)
      and (standing.status is not :refund_due or date.day_number() >= closes)
  }
}

// No window starts after its episode's release, or before the day that it would have started on if
// nothing had been postponed. This one needs the events in order, to know which offers stand.
pub spec fn starts_windows_fairly(
  standing: Standing,
  sales: [Sale],
  sold: Sale,
  events: [Event],
) -> Bool {
  booked = history.bookings(events, sales, sold)
  standing.spots.size == booked.size and every at, line in standing.spots {
    first = line.first_day.day_number()
    match history.release_day(events, episode_of(line.spot)) {
      none => booked[at].airs_by <= first
      some(released) => min(booked[at].airs_by, released) <= first <= released
    }
  }
}

// From the deadline that the contract gives, whatever is outstanding is due.
pub spec fn is_due_by_latest_deadline(standing: Standing, sold: Sale, today: Day) -> Bool {
  standing.balance.outstanding == 0
    or today < rules.latest_deadline(sold.promise, sold.terms)
    or standing.status is :refund_due
}

// The refunds that were made and the one to come are no more than the sponsor paid.
pub spec fn refunds_at_most_the_price(standing: Standing, promise: Promise) -> Bool {
  standing.already_refunded + (standing.refund?.amount else 0) <= promise.price
}

// Nobody pays for an ad that hasn't aired, or that has never been read properly.
pub spec fn credits_only_aired_ads(standing: Standing, catalog: Catalog) -> Bool {
  every line in standing.spots {
    if catalog.release_day(episode_of(line.spot)) is none or catalog.awaits_first_fix(line.spot) {
      line.credited == 0
    }
  }
}

// --- What a report never does across promises ---

// If a sponsor is credited from a free spot that it didn't accept, then its every other spot in
// that episode, under any promise, is a free one that it did accept or that's credited with
// nothing.
pub spec fn repeats_no_listeners(standings: [Standing], sales: [Sale], events: [Event]) -> Bool {
  opaque
  standings.size == sales.size and every p, standing in standings {
    every q, other in standings {
      every i, line in standing.spots {
        every j, other_line in other.spots {
          is_beside = sales[p].sponsor == sales[q].sponsor
            and share_episode(line.spot, other_line.spot)
            and (p != q or i != j)
          if is_beside and is_free(i, sales[p]) and is_unasked(line, sales[p], events) {
            is_free(j, sales[q]) and not is_unasked(other_line, sales[q], events)
          }
        }
      }
    }
  }
}

// Each refund or waiver that's listed is counted, so none of them may be there twice.
pub spec fn repeats_no_write_off(events: [Event]) -> Bool {
  every j, later in events {
    if later is :refunded(_) | :waived(_) { not events[..j].has(later) }
  }
}

// --- What one event never does ---

// A refund that has fallen due is still due, since the same date and for the same amount.
pub spec fn keeps_due_refund(before: Standing, after: Standing) -> Bool {
  before.status is not :refund_due
    or (after.status is :refund_due and after.refund == before.refund)
}

// One event takes no spot from a promise that's out, or that counts and is overdue, and gives it
// none that aired on an earlier day. Each report could be right by itself, and still hide those.
pub spec fn leaves_past_spots(
  before: [Booking],
  after: [Booking],
  catalog: Catalog,
  today: Day,
) -> Bool {
  opaque
  before.all(booking => {
    is_overdue = rules.has_consent(booking) and booking.airs_by < today
    has_spot(after, booking.spot)
      or (catalog.release_day(episode_of(booking.spot)) is none and not is_overdue)
  })
    and after.all(booking => {
      has_spot(before, booking.spot)
        or (catalog.release_day(episode_of(booking.spot)) else today) >= today
    })
}

// A spot becomes accepted only by an acceptance that names both it and its promise.
pub spec fn accepts_only_as_told(
  event: Event,
  promise: Promise,
  before: [Booking],
  after: [Booking],
) -> Bool {
  every booking in after {
    was_accepted = before.any(earlier => earlier.spot == booking.spot and earlier.is_accepted)
    if booking.is_accepted and not was_accepted {
      event is :accepted(e) and e.spot == booking.spot and e.promise == promise.id
    }
  }
}

// A second release would move a window, a second figure would replace downloads that were given,
// and a fix with no fault would spoil the days before it.
pub spec fn overwrites_nothing(event: Event, catalog: Catalog) -> Bool {
  opaque
  if event is :fixed(e) { return catalog.is_faulty(e.spot) }
  episode = history.episode_named(event) else return true
  match event {
    :released(_) => catalog.release_day(episode) is none
    :downloads(e) => catalog.figure(episode, e.date.day_number()) == 0
    else => true
  }
}

// Only a spot's first fault can spoil a day before its own date.
pub spec fn spares_earlier_days(event: Event, before: Catalog, after: Catalog) -> Bool {
  opaque
  every spot: Spot {
    is_first_fault = event is :faulty(e) and e.spot == spot and not before.has_had_fault(spot)
    is_first_fault or every day: Day {
      if day < event.date().day_number() and before.is_read_properly(spot, day) {
        after.is_read_properly(spot, day)
      }
    }
  }
}

// --- The terms that those use ---

spec fn reported(event: Event, episode: EpisodeKey) -> Int {
  claim result >= 0

  match event {
    :downloads(e) if is_about(event, episode) => e.count
    :recount(e) if is_about(event, episode) => e.count
    else => 0
  }
}

spec fn accepts(events: [Event], promise: Promise, spot: Spot) -> Bool {
  any event in events {
    event is :accepted(e) and e.promise == promise.id and e.spot == spot
  }
}

spec fn releases(events: [Event], episode: EpisodeKey) -> Bool {
  any event in events { event is :released(_) and is_about(event, episode) }
}

// The episode was postponed to a day from `first` through `last`.
spec fn postpones(events: [Event], episode: EpisodeKey, first: Int, last: Int) -> Bool {
  any event in events {
    event is :postponed(e) and is_about(event, episode) and first <= e.airs_by.day_number() <= last
  }
}

spec fn has_aired_or_may(line: SpotStanding, events: [Event], date: Date) -> Bool {
  line.first_day > date
    or releases(events, episode_of(line.spot))
    or postpones(events, episode_of(line.spot), date.day_number() + 1, line.last_day.day_number())
}

spec fn is_free(position: Int, sold: Sale) -> Bool {
  position >= rules.paid_spots(sold.promise).size
}

spec fn is_unasked(line: SpotStanding, sold: Sale, events: [Event]) -> Bool {
  line.credited > 0 and not accepts(events, sold.promise, line.spot)
}

spec fn has_spot(bookings: [Booking], spot: Spot) -> Bool {
  bookings.any(booking => booking.spot == spot)
}
