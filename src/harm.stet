// What must never happen to a sponsor. These are worded from the book as it was given, without the
// windows or the order of events, so they'd catch a mistake in the rules themselves.
import time { Date }
import ./account { Booking }
import ./catalog { Catalog, Day, EpisodeKey, Spot }
import ./contract { Promise }
import ./event { Event }
import ./history { is_about }
import ./rules { Sale, episode_of, share_episode }
import ./standing { SpotStanding, Standing }

pub spec fn is_harmless(standing: Standing, sold: Sale, events: [Event], date: Date) -> Bool {
  opaque
  known = events.filter(event => event.date() <= date)
  credits_only_real_downloads(standing, known)
    and credits_only_with_consent(standing, sold.promise, known)
    and repeats_only_with_consent(standing, sold.promise, known)
    and writes_off_only_as_told(standing, sold.promise, known)
    and refunds_in_time(standing, sold)
    and gives_no_false_hope(standing, known, date)
    and excuses_no_missed_minimum(standing, sold.promise)
    and owes_nothing_once_met(standing, sold.promise)
    and waits_for_paid_windows(standing, sold, date)
}

// No spot is credited with more than all the figures that were given for its episode.
spec fn credits_only_real_downloads(standing: Standing, events: [Event]) -> Bool {
  every line in standing.spots {
    line.credited <= events.sum(event => reported(event, episode_of(line.spot)))
  }
}

spec fn reported(event: Event, episode: EpisodeKey) -> Int {
  claim result >= 0

  match event {
    :downloads(e) if is_about(event, episode) => e.count
    :recount(e) if is_about(event, episode) => e.count
    else => 0
  }
}

spec fn credits_only_with_consent(standing: Standing, promise: Promise, events: [Event]) -> Bool {
  every line in standing.spots {
    if line.credited > 0 and not rules.is_paid_show(line.spot.show, promise) {
      accepts(events, promise, line.spot)
    }
  }
}

// An episode's downloads aren't credited to a promise again, unless the sponsor accepted that.
spec fn repeats_only_with_consent(standing: Standing, promise: Promise, events: [Event]) -> Bool {
  every at, line in standing.spots {
    every earlier in standing.spots[..at] {
      is_repeat = share_episode(line.spot, earlier.spot)
      if is_repeat and line.credited > 0 { accepts(events, promise, line.spot) }
    }
  }
}

// If a sponsor is credited from a free spot that it didn't accept, then its every other spot in
// that episode, under any promise, is a free one that it did accept or that's credited with
// nothing.
pub spec fn repeats_no_listeners(standings: [Standing], sales: [Sale], events: [Event]) -> Bool {
  opaque
  standings.size == sales.size and every p, standing in standings {
    every q, other in standings {
      every i, line in standing.spots {
        every j, other_line in other.spots {
          is_beside = sales[p].sponsor == sales[q].sponsor
            and share_episode(line.spot, other_line.spot)
            and (p != q or i != j)
          if is_beside and is_free(i, sales[p]) and is_unasked(line, sales[p], events) {
            is_free(j, sales[q]) and not is_unasked(other_line, sales[q], events)
          }
        }
      }
    }
  }
}

spec fn is_free(position: Int, sold: Sale) -> Bool {
  position >= rules.paid_spots(sold.promise).size
}

spec fn is_unasked(line: SpotStanding, sold: Sale, events: [Event]) -> Bool {
  line.credited > 0 and not accepts(events, sold.promise, line.spot)
}

spec fn accepts(events: [Event], promise: Promise, spot: Spot) -> Bool {
  any event in events {
    event is :accepted(e) and e.promise == promise.id and e.spot == spot
  }
}

// No refund or waiver is lost, taken twice or made up.
spec fn writes_off_only_as_told(standing: Standing, promise: Promise, events: [Event]) -> Bool {
  standing.balance.refunded == events.sum(event => history.refunded_by(event, promise.id))
    and standing.balance.waived == events.sum(event => history.waived_by(event, promise.id))
}

// Each refund or waiver that's listed is counted, so none of them may be there twice.
pub spec fn repeats_no_write_off(events: [Event]) -> Bool {
  every j, later in events {
    if later is :refunded(_) | :waived(_) { not events[..j].has(later) }
  }
}

// Whatever is outstanding has a refund, on a date that nothing in the history can put off.
pub spec fn refunds_in_time(standing: Standing, sold: Sale) -> Bool {
  refund = standing.refund else return standing.balance.outstanding == 0
  refund.due_on.day_number() <= rules.latest_deadline(sold.promise, sold.terms)
}

// From the deadline that the contract gives, whatever is outstanding is due.
pub spec fn is_due_by_latest_deadline(standing: Standing, sold: Sale, today: Day) -> Bool {
  standing.balance.outstanding == 0
    or today < rules.latest_deadline(sold.promise, sold.terms)
    or standing.status is :refund_due
}

pub spec fn refunds_at_most_the_price(standing: Standing, promise: Promise) -> Bool {
  standing.already_refunded + (standing.refund?.amount else 0) <= promise.price
}

// Nobody pays for an ad that hasn't aired, or that has never been read properly.
pub spec fn credits_only_aired_ads(standing: Standing, catalog: Catalog) -> Bool {
  every line in standing.spots {
    if catalog.release_day(episode_of(line.spot)) is none or catalog.awaits_first_fix(line.spot) {
      line.credited == 0
    }
  }
}

// If a sponsor is told that downloads are on their way, there's a whole day left for them before
// the refund is due, and a spot for them that has aired, or hasn't yet missed its date or a new
// one.
spec fn gives_no_false_hope(standing: Standing, events: [Event], date: Date) -> Bool {
  standing.balance.on_its_way == 0
    or (standing.refund is some(refund)
      and refund.due_on.day_number() > date.day_number() + 1
      and standing.spots.any(line => {
        line.last_day > date and has_aired_or_may(line, events, date)
      }))
}

spec fn has_aired_or_may(line: SpotStanding, events: [Event], date: Date) -> Bool {
  line.first_day > date
    or releases(events, episode_of(line.spot))
    or postpones(events, episode_of(line.spot), date.day_number() + 1, line.last_day.day_number())
}

// What the paid spots lack of their minimums stays outstanding until replacements, refunds or
// waivers cover it, however well the other paid spots do.
spec fn excuses_no_missed_minimum(standing: Standing, promise: Promise) -> Bool {
  balance = standing.balance
  made_good = rules.replacement_lines(standing, promise).sum(line => line.credited)
  balance.outstanding + made_good + balance.refunded + balance.waived
    >= rules.paid_lines(standing, promise).sum(line => max(line.minimum - line.counted, 0))
}

// Paid spots that count the total between them, each with its minimum, leave nothing owed.
spec fn owes_nothing_once_met(standing: Standing, promise: Promise) -> Bool {
  paid = rules.paid_lines(standing, promise)
  is_met = paid.sum(line => line.counted) >= rules.total(promise)
    and paid.all(line => line.counted >= line.minimum)
  not is_met
    or (standing.balance.outstanding == 0
      and standing.refund is none
      and standing.status is :settled)
}

// No refund is due, or is said to be coming, before each paid spot has had its whole window.
spec fn waits_for_paid_windows(standing: Standing, sold: Sale, date: Date) -> Bool {
  every line in rules.paid_lines(standing, sold.promise) {
    closes = line.first_day.day_number() + sold.terms.window_days
    (standing.refund is not some(refund) or refund.due_on.day_number() >= closes)
      and (standing.status is not :refund_due or date.day_number() >= closes)
  }
}

spec fn releases(events: [Event], episode: EpisodeKey) -> Bool {
  any event in events { event is :released(_) and is_about(event, episode) }
}

// The episode was postponed to a day from `first` through `last`.
spec fn postpones(events: [Event], episode: EpisodeKey, first: Int, last: Int) -> Bool {
  any event in events {
    event is :postponed(e) and is_about(event, episode) and first <= e.airs_by.day_number() <= last
  }
}

// No window starts after its episode's release, or before the day that it would have started on if
// nothing had been postponed. This one needs the events in order, to know which offers stand.
pub spec fn starts_windows_fairly(
  standing: Standing,
  sales: [Sale],
  sold: Sale,
  events: [Event],
) -> Bool {
  booked = history.bookings(events, sales, sold)
  standing.spots.size == booked.size and every at, line in standing.spots {
    first = line.first_day.day_number()
    match history.release_day(events, episode_of(line.spot)) {
      none => booked[at].airs_by <= first
      some(released) => min(booked[at].airs_by, released) <= first <= released
    }
  }
}

// A refund that has fallen due is still due, since the same date and for the same amount.
pub spec fn keeps_due_refund(before: Standing, after: Standing) -> Bool {
  before.status is not :refund_due
    or (after.status is :refund_due and after.refund == before.refund)
}

// One event takes no spot from a promise that's out, or that counts and is overdue, and gives it
// none that aired on an earlier day. Each report could be right by itself, and still hide those.
pub spec fn leaves_past_spots(
  before: [Booking],
  after: [Booking],
  catalog: Catalog,
  today: Day,
) -> Bool {
  opaque
  before.all(booking => {
    is_overdue = rules.has_consent(booking) and booking.airs_by < today
    has_spot(after, booking.spot)
      or (catalog.release_day(episode_of(booking.spot)) is none and not is_overdue)
  })
    and after.all(booking => {
      has_spot(before, booking.spot)
        or (catalog.release_day(episode_of(booking.spot)) else today) >= today
    })
}

// A spot becomes accepted only by an acceptance that names both it and its promise.
pub spec fn accepts_only_as_told(
  event: Event,
  promise: Promise,
  before: [Booking],
  after: [Booking],
) -> Bool {
  every booking in after {
    was_accepted = before.any(earlier => earlier.spot == booking.spot and earlier.is_accepted)
    if booking.is_accepted and not was_accepted {
      event is :accepted(e) and e.spot == booking.spot and e.promise == promise.id
    }
  }
}

// A second release would move a window, a second figure would replace downloads that were given,
// and a fix with no fault would spoil the days before it.
pub spec fn overwrites_nothing(event: Event, catalog: Catalog) -> Bool {
  opaque
  if event is :fixed(e) { return catalog.is_faulty(e.spot) }
  episode = history.episode_named(event) else return true
  match event {
    :released(_) => catalog.release_day(episode) is none
    :downloads(e) => catalog.figure(episode, e.date.day_number()) == 0
    else => true
  }
}

// Only a spot's first fault can spoil a day before its own date.
pub spec fn spares_earlier_days(event: Event, before: Catalog, after: Catalog) -> Bool {
  opaque
  every spot: Spot {
    is_first_fault = event is :faulty(e) and e.spot == spot and not before.has_had_fault(spot)
    is_first_fault or every day: Day {
      if day < event.date().day_number() and before.is_read_properly(spot, day) {
        after.is_read_properly(spot, day)
      }
    }
  }
}

spec fn has_spot(bookings: [Booking], spot: Spot) -> Bool {
  bookings.any(booking => booking.spot == spot)
}

// A standing that keeps the rules does none of that harm, in whatever order the events are taken.
pub proof fn right_is_harmless(
  standing: Standing,
  sales: [Sale],
  sold: Sale,
  given: [Event],
  ordered: [Event],
  date: Date,
) {
  require is_permutation(ordered, given), sales.has(sold)
  require history.is_standing_after(
    ordered.filter(event => event.date() <= date),
    sales,
    standing,
    sold,
    date.day_number(),
  )
  require refunds_in_time(standing, sold)
  claim is_harmless(standing, sold, given, date)

  taken = ordered.filter(event => event.date() <= date)
  known = given.filter(event => event.date() <= date)

  // None of the harms depends on the order, so it's enough that these are the same events.
  prove is_permutation(taken, known)
  prove standing.spots.all(line => line.credited <= line.counted)
    and rules.has_right_windows(standing, sold)
  prove credits_only_real_downloads(standing, known) by {
    prove every line in standing.spots {
      line.credited <= known.sum(event => reported(event, episode_of(line.spot)))
    } by {
      no_more_than_reported(
        taken,
        line.spot,
        line.first_day.day_number(),
        min(line.last_day.day_number(), date.day_number()),
      )
    }
  }

  consent_is_given(taken, sales, sold)
  prove credits_only_with_consent(standing, sold.promise, taken)
  second_slots_are_marked(taken, sales, sold)
  prove repeats_only_with_consent(standing, sold.promise, taken)
  hope_is_founded(standing, sales, sold, taken, date)
  campaign_is_fair(standing, sold, date)
}

proof fn campaign_is_fair(standing: Standing, sold: Sale, date: Date) {
  require rules.keeps_terms(standing, sold, date.day_number())
  claim excuses_no_missed_minimum(standing, sold.promise)
  claim owes_nothing_once_met(standing, sold.promise)
  claim waits_for_paid_windows(standing, sold, date)

  paid = rules.paid_lines(standing, sold.promise)
  replacements = rules.replacement_lines(standing, sold.promise)
  prove rules.has_right_credits(standing.balance, paid, replacements)
  prove rules.is_standing_of(standing, sold) and rules.has_right_windows(standing, sold)
  prove rules.has_right_status(standing, sold, date.day_number())
  prove if paid.all(line => line.counted >= line.minimum) {
    paid.sum(line => rules.lack(line)) == 0
  }

  prove every line in paid {
    line.first_day.day_number() + sold.terms.window_days <= rules.shortfall_opens(standing, sold)
  }

  prove every line in paid {
    rules.is_agreed(line)
      and line.last_day.day_number() + 1 == line.first_day.day_number() + sold.terms.window_days
  }
}

proof fn hope_is_founded(
  standing: Standing,
  sales: [Sale],
  sold: Sale,
  events: [Event],
  date: Date,
) {
  require history.is_standing_after(events, sales, standing, sold, date.day_number())
  claim gives_no_false_hope(standing, events, date)

  today = date.day_number()
  if standing.balance.on_its_way > 0 {
    paid = rules.paid_lines(standing, sold.promise)
    replacements = rules.replacement_lines(standing, sold.promise)
    prove rules.has_right_credits(standing.balance, paid, replacements)
    prove rules.has_right_forecast(standing.balance, paid, replacements, today)
    if standing.spots.all(line => rules.still_expected(line, today) == 0) {
      sum_same(paid, line => rules.hoped(line, today), line => line.counted)
      sum_same(
        paid,
        line => max(line.minimum - rules.hoped(line, today), 0),
        line => rules.lack(line),
      )
      sum_same(replacements, line => rules.hoped(line, today), line => line.counted)
    }

    prove standing.spots.any(line => rules.still_expected(line, today) > 0)
    prove every line in standing.spots {
      if rules.still_expected(line, today) > 0 { has_aired_or_may(line, events, date) }
    } by {
      release_is_given(events, episode_of(line.spot))
      new_dates_are_given(events, sales, sold, today + 1, line.last_day.day_number())
    }
  }
}

proof fn release_is_given(events: [Event], episode: EpisodeKey) {
  claim if history.release_day(events, episode) is not none { releases(events, episode) }
}

proof fn postponement_is_given(events: [Event], episode: EpisodeKey, first: Int, last: Int) {
  claim if history.postponed_to(events, episode) is some(day) and first <= day <= last {
    postpones(events, episode, first, last)
  }
}

proof fn new_dates_are_given(events: [Event], sales: [Sale], sold: Sale, first: Int, last: Int) {
  claim every booking in history.bookings(events, sales, sold) {
    if booking.postponed_to is some(day) and first <= day <= last {
      postpones(events, episode_of(booking.spot), first, last)
    }
  }

  if events.last() is some(event) {
    earlier = events[..events.size - 1]
    new_dates_are_given(earlier, sales, sold, first, last)
    if event is :offered(e) {
      postponement_is_given(earlier, episode_of(e.spot), first, last)
    }
  }
}

pub proof fn right_starts_fairly(
  standing: Standing,
  sales: [Sale],
  sold: Sale,
  events: [Event],
  today: Day,
) {
  require history.is_standing_after(events, sales, standing, sold, today)
  claim starts_windows_fairly(standing, sales, sold, events)
}

proof fn consent_is_given(events: [Event], sales: [Sale], sold: Sale) {
  claim every booking in history.bookings(events, sales, sold) {
    if booking.is_accepted { accepts(events, sold.promise, booking.spot) }
  }

  claim every booking in history.bookings(events, sales, sold) {
    booking.needs_acceptance or rules.is_paid_show(booking.spot.show, sold.promise)
  }
}

proof fn second_slots_are_marked(events: [Event], sales: [Sale], sold: Sale) {
  require rules.has_separate_episodes(sold.promise), sales.has(sold)
  claim marks_second_slots(history.bookings(events, sales, sold))
}

spec fn marks_second_slots(bookings: [Booking]) -> Bool {
  every j, later in bookings {
    every i in 0..j {
      if share_episode(bookings[i].spot, later.spot) { later.needs_acceptance }
    }
  }
}

// An offer needs an acceptance beside a spot of its own promise, and beside one of the sponsor's
// others.
pub proof fn right_repeats_no_listeners(
  standings: [Standing],
  sales: [Sale],
  events: [Event],
  today: Day,
) {
  require standings.size == sales.size, rules.credits_each_spot_once(standings)
  require every p, sold in sales {
    history.is_standing_after(events, sales, standings[p], sold, today)
  }

  require every p, sold in sales {
    every q, other in sales { p == q or sold.promise.id != other.promise.id }
  }

  claim repeats_no_listeners(standings, sales, events)

  prove every p, sold in sales {
    booked = history.bookings(events, sales, sold)
    marks_second_slots(booked) and tells_of(standings[p], booked, sold, events)
  } by {
    lines_tell_of_bookings(standings[p], sales, sold, events, today)
  }

  prove every p, sold in sales {
    every q, other in sales {
      if p != q and sold.sponsor == other.sponsor {
        marks_shared_episodes(events, sales, sold, other)
      }
    }
  } by {
    shared_episodes_are_marked(events, sales, sold, other)
  }
}

// The free spots are the ones that weren't paid for, and none is credited without an acceptance
// that it needs.
spec fn tells_of(standing: Standing, booked: [Booking], sold: Sale, events: [Event]) -> Bool {
  standing.spots.size == booked.size and every at, line in standing.spots {
    line.spot == booked[at].spot
      and is_free(at, sold) == not rules.is_paid_spot(line.spot, sold.promise)
      and (not booked[at].needs_acceptance
        or (is_free(at, sold) and not is_unasked(line, sold, events)))
  }
}

proof fn lines_tell_of_bookings(
  standing: Standing,
  sales: [Sale],
  sold: Sale,
  events: [Event],
  today: Day,
) {
  require sales.has(sold), history.is_standing_after(events, sales, standing, sold, today)
  require every j, later in standing.spots {
    every i in 0..j { standing.spots[i].spot != later.spot }
  }

  claim marks_second_slots(history.bookings(events, sales, sold))
  claim tells_of(standing, history.bookings(events, sales, sold), sold, events)

  prove rules.is_standing_of(standing, sold)

  consent_is_given(events, sales, sold)
  second_slots_are_marked(events, sales, sold)
}

proof fn shared_episodes_are_marked(events: [Event], sales: [Sale], one: Sale, other: Sale) {
  require sales.has(one), sales.has(other)
  require one.sponsor == other.sponsor, one.promise.id != other.promise.id
  claim marks_shared_episodes(events, sales, one, other)
}

// Of two spots that these promises have in one episode, one needs an acceptance unless both are
// paid.
spec fn marks_shared_episodes(events: [Event], sales: [Sale], one: Sale, other: Sale) -> Bool {
  every a in history.bookings(events, sales, one) {
    every b in history.bookings(events, sales, other) {
      if share_episode(a.spot, b.spot) {
        a.needs_acceptance
          or b.needs_acceptance
          or (rules.is_paid_spot(a.spot, one.promise) and rules.is_paid_spot(b.spot, other.promise))
      }
    }
  }
}

proof fn no_more_than_reported(events: [Event], spot: Spot, first: Int, last: Int) {
  claim history.proper_downloads(events, spot, first, last)
    <= events.sum(event => reported(event, episode_of(spot)))

  figures_are_reported(events, episode_of(spot), first, last)
}

proof fn figures_are_reported(events: [Event], episode: EpisodeKey, first: Int, last: Int) {
  claim range_list(first, last + 1).sum(day => history.figure(events, episode, day))
    <= events.sum(event => reported(event, episode))

  if events.last() is some(event) {
    earlier = events[..events.size - 1]
    figures_are_reported(earlier, episode, first, last)
    changed = if event is :recount(e) { e.day.day_number() } else { event.date().day_number() }
    if first <= changed <= last {
      sum_differs_at(
        range_list(first, last + 1),
        changed - first,
        day => history.figure(events, episode, day),
        day => history.figure(earlier, episode, day),
      )
    }
  }
}
