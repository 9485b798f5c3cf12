// Lemmas that show that a standing which keeps the rules does none of the harm in harm.stet.
part of harm

// This holds in whatever order the events are taken.
pub proof fn rules_do_no_harm(
  standing: Standing,
  sales: [Sale],
  sold: Sale,
  given: [Event],
  ordered: [Event],
  date: Date,
) {
  require is_permutation(ordered, given), sales.has(sold)
  require history.is_standing_after(
    ordered.filter(event => event.date() <= date),
    sales,
    standing,
    sold,
    date.day_number(),
  )
  require refunds_in_time(standing, sold)
  claim is_harmless(standing, sold, given, date)

  taken = ordered.filter(event => event.date() <= date)
  known = given.filter(event => event.date() <= date)

  // None of the harms depends on the order, so it's enough that these are the same events.
  prove is_permutation(taken, known)
  prove standing.spots.all(line => line.credited <= line.counted)
    and rules.has_right_windows(standing, sold)
  prove credits_only_real_downloads(standing, known) by {
    prove every line in standing.spots {
      line.credited <= known.sum(event => reported(event, episode_of(line.spot)))
    } by {
      no_more_than_reported(
        taken,
        line.spot,
        line.first_day.day_number(),
        min(line.last_day.day_number(), date.day_number()),
      )
    }
  }

  consent_comes_from_events(taken, sales, sold)
  prove credits_only_with_consent(standing, sold.promise, taken)
  offers_ask_before_repeating(taken, sales, sold)
  prove repeats_only_with_consent(standing, sold.promise, taken)
  rules_give_no_false_hope(standing, sales, sold, taken, date)
  rules_keep_campaigns_fair(standing, sold, date)
}

proof fn rules_keep_campaigns_fair(standing: Standing, sold: Sale, date: Date) {
  require rules.keeps_terms(standing, sold, date.day_number())
  claim excuses_no_missed_minimum(standing, sold.promise)
  claim owes_nothing_once_met(standing, sold.promise)
  claim waits_for_paid_windows(standing, sold, date)

  paid = rules.paid_lines(standing, sold.promise)
  replacements = rules.replacement_lines(standing, sold.promise)
  prove rules.has_right_credits(standing.balance, paid, replacements)
  prove rules.is_standing_of(standing, sold) and rules.has_right_windows(standing, sold)
  prove rules.has_right_status(standing, sold, date.day_number())
  prove if paid.all(line => line.counted >= line.minimum) {
    paid.sum(line => rules.lack(line)) == 0
  }

  prove every line in paid {
    line.first_day.day_number() + sold.terms.window_days <= rules.shortfall_opens(standing, sold)
  }

  prove every line in paid {
    rules.is_agreed(line)
      and line.last_day.day_number() + 1 == line.first_day.day_number() + sold.terms.window_days
  }
}

proof fn rules_give_no_false_hope(
  standing: Standing,
  sales: [Sale],
  sold: Sale,
  events: [Event],
  date: Date,
) {
  require history.is_standing_after(events, sales, standing, sold, date.day_number())
  claim gives_no_false_hope(standing, events, date)

  today = date.day_number()
  if standing.balance.on_its_way > 0 {
    paid = rules.paid_lines(standing, sold.promise)
    replacements = rules.replacement_lines(standing, sold.promise)
    prove rules.has_right_credits(standing.balance, paid, replacements)
    prove rules.has_right_forecast(standing.balance, paid, replacements, today)
    if standing.spots.all(line => rules.still_expected(line, today) == 0) {
      sum_same(paid, line => rules.hoped(line, today), line => line.counted)
      sum_same(
        paid,
        line => max(line.minimum - rules.hoped(line, today), 0),
        line => rules.lack(line),
      )
      sum_same(replacements, line => rules.hoped(line, today), line => line.counted)
    }

    prove standing.spots.any(line => rules.still_expected(line, today) > 0)
    prove every line in standing.spots {
      if rules.still_expected(line, today) > 0 { has_aired_or_may(line, events, date) }
    } by {
      release_comes_from_an_event(events, episode_of(line.spot))
      booked_dates_come_from_events(events, sales, sold, today + 1, line.last_day.day_number())
    }
  }
}

proof fn release_comes_from_an_event(events: [Event], episode: EpisodeKey) {
  claim if history.release_day(events, episode) is not none { releases(events, episode) }
}

proof fn new_date_comes_from_an_event(events: [Event], episode: EpisodeKey, first: Int, last: Int) {
  claim if history.postponed_to(events, episode) is some(day) and first <= day <= last {
    postpones(events, episode, first, last)
  }
}

proof fn booked_dates_come_from_events(
  events: [Event],
  sales: [Sale],
  sold: Sale,
  first: Int,
  last: Int,
) {
  claim every booking in history.bookings(events, sales, sold) {
    if booking.postponed_to is some(day) and first <= day <= last {
      postpones(events, episode_of(booking.spot), first, last)
    }
  }

  if events.last() is some(event) {
    earlier = events[..events.size - 1]
    booked_dates_come_from_events(earlier, sales, sold, first, last)
    if event is :offered(e) {
      new_date_comes_from_an_event(earlier, episode_of(e.spot), first, last)
    }
  }
}

pub proof fn rules_start_windows_fairly(
  standing: Standing,
  sales: [Sale],
  sold: Sale,
  events: [Event],
  today: Day,
) {
  require history.is_standing_after(events, sales, standing, sold, today)
  claim starts_windows_fairly(standing, sales, sold, events)
}

proof fn consent_comes_from_events(events: [Event], sales: [Sale], sold: Sale) {
  claim every booking in history.bookings(events, sales, sold) {
    if booking.is_accepted { accepts(events, sold.promise, booking.spot) }
  }

  claim every booking in history.bookings(events, sales, sold) {
    booking.needs_acceptance or rules.is_paid_show(booking.spot.show, sold.promise)
  }
}

proof fn offers_ask_before_repeating(events: [Event], sales: [Sale], sold: Sale) {
  require rules.has_separate_episodes(sold.promise), sales.has(sold)
  claim repeats_need_acceptance(history.bookings(events, sales, sold))
}

// Of two of these spots in one episode, the later needs an acceptance.
spec fn repeats_need_acceptance(bookings: [Booking]) -> Bool {
  every j, later in bookings {
    every i in 0..j {
      if share_episode(bookings[i].spot, later.spot) { later.needs_acceptance }
    }
  }
}

// An offer needs an acceptance beside a spot of its own promise, and beside one of the sponsor's
// others.
pub proof fn rules_repeat_no_listeners(
  standings: [Standing],
  sales: [Sale],
  events: [Event],
  today: Day,
) {
  require standings.size == sales.size, rules.credits_each_spot_once(standings)
  require every p, sold in sales {
    history.is_standing_after(events, sales, standings[p], sold, today)
  }

  require every p, sold in sales {
    every q, other in sales { p == q or sold.promise.id != other.promise.id }
  }

  claim repeats_no_listeners(standings, sales, events)

  prove every p, sold in sales {
    booked = history.bookings(events, sales, sold)
    repeats_need_acceptance(booked) and lines_match_bookings(standings[p], booked, sold, events)
  } by {
    rules_match_lines_to_bookings(standings[p], sales, sold, events, today)
  }

  prove every p, sold in sales {
    every q, other in sales {
      if p != q and sold.sponsor == other.sponsor {
        shared_episodes_need_acceptance(events, sales, sold, other)
      }
    }
  } by {
    offers_ask_before_sharing(events, sales, sold, other)
  }
}

// The free spots are the ones that weren't paid for, and none is credited without an acceptance
// that it needs.
spec fn lines_match_bookings(
  standing: Standing,
  booked: [Booking],
  sold: Sale,
  events: [Event],
) -> Bool {
  standing.spots.size == booked.size and every at, line in standing.spots {
    line.spot == booked[at].spot
      and is_free(at, sold) == not rules.is_paid_spot(line.spot, sold.promise)
      and (not booked[at].needs_acceptance
        or (is_free(at, sold) and not is_unasked(line, sold, events)))
  }
}

proof fn rules_match_lines_to_bookings(
  standing: Standing,
  sales: [Sale],
  sold: Sale,
  events: [Event],
  today: Day,
) {
  require sales.has(sold), history.is_standing_after(events, sales, standing, sold, today)
  require every j, later in standing.spots {
    every i in 0..j { standing.spots[i].spot != later.spot }
  }

  claim repeats_need_acceptance(history.bookings(events, sales, sold))
  claim lines_match_bookings(standing, history.bookings(events, sales, sold), sold, events)

  prove rules.is_standing_of(standing, sold)

  consent_comes_from_events(events, sales, sold)
  offers_ask_before_repeating(events, sales, sold)
}

proof fn offers_ask_before_sharing(events: [Event], sales: [Sale], one: Sale, other: Sale) {
  require sales.has(one), sales.has(other)
  require one.sponsor == other.sponsor, one.promise.id != other.promise.id
  claim shared_episodes_need_acceptance(events, sales, one, other)
}

// Of two spots that these promises have in one episode, one needs an acceptance unless both are
// paid.
spec fn shared_episodes_need_acceptance(
  events: [Event],
  sales: [Sale],
  one: Sale,
  other: Sale,
) -> Bool {
  every a in history.bookings(events, sales, one) {
    every b in history.bookings(events, sales, other) {
      if share_episode(a.spot, b.spot) {
        a.needs_acceptance
          or b.needs_acceptance
          or (rules.is_paid_spot(a.spot, one.promise) and rules.is_paid_spot(b.spot, other.promise))
      }
    }
  }
}

proof fn no_more_than_reported(events: [Event], spot: Spot, first: Int, last: Int) {
  claim history.proper_downloads(events, spot, first, last)
    <= events.sum(event => reported(event, episode_of(spot)))

  figures_are_reported(events, episode_of(spot), first, last)
}

proof fn figures_are_reported(events: [Event], episode: EpisodeKey, first: Int, last: Int) {
  claim range_list(first, last + 1).sum(day => history.figure(events, episode, day))
    <= events.sum(event => reported(event, episode))

  if events.last() is some(event) {
    earlier = events[..events.size - 1]
    figures_are_reported(earlier, episode, first, last)
    changed = if event is :recount(e) { e.day.day_number() } else { event.date().day_number() }
    if first <= changed <= last {
      sum_differs_at(
        range_list(first, last + 1),
        changed - first,
        day => history.figure(events, episode, day),
        day => history.figure(earlier, episode, day),
      )
    }
  }
}
