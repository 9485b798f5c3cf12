// Lemmas for the proofs about an account.
part of account

proof fn latest_of_capped(days: [Int], capped: [Int], cap: Int) {
  require capped.size == days.size > 0
  require every at, day in capped { day == min(days[at], cap) }
  claim rules.latest(capped) == min(rules.latest(days), cap)
}

// The minimums add up to no more than the total, so there's never too much to hold back.
proof fn minimums_fit_the_promise(
  account: Account,
  lines: [SpotStanding],
  catalog: Catalog,
  today: Day,
) {
  require account.measures_each_spot(lines, catalog, today)
  claim rules.lists_paid_spots(lines, account.promise)
  claim lines[..account.paid_count].sum(line => line.minimum) <= rules.total(account.promise)
}

// The rules count every date and attempt from the lines, where the code uses the bookings.
proof fn lines_give_the_same_dates(
  account: Account,
  standing: Standing,
  catalog: Catalog,
  today: Day,
) {
  spec dates = account.paid_dates(catalog)
  spec lines = standing.spots

  require account.measures_each_spot(lines, catalog, today)
  require every at, line in lines {
    line.last_day.day_number() + 1 == account.close_by_rules(at, dates.deadline, catalog)
  }

  require standing.replacements_left == account.replacements_left()
  require if standing.refund is some(refund) {
    refund.due_on.day_number() == account.refund_due_day(dates, catalog)
  }

  claim rules.shortfall_opens(standing, account.sale()) == dates.closes
  claim rules.has_right_windows(standing, account.sale())
  claim rules.has_right_replacements_left(standing, account.sale())
  claim if standing.refund is some(refund) {
    rules.is_refund_date(refund.due_on, standing, account.sale())
  }

  paid_count = account.paid_count
  prove lines[..paid_count].map(line => line.first_day.day_number())
    == account.starts_by_rules(catalog)[..paid_count]
  prove every line in lines[..paid_count] {
    rules.is_agreed(line)
      and line.last_day.day_number() + 1 == line.first_day.day_number() + account.terms.window_days
  }

  prove any line in lines[..paid_count] { line.last_day.day_number() + 1 == dates.closes }
  prove every at, line in lines { rules.is_agreed(line) == account.bookings[at].counts() }
  prove lines[paid_count..].count(line => rules.is_agreed(line))
    == account.bookings[paid_count..].count(booking => booking.counts())
}

// The catalog and the account stand in for the events, so the standing is right for those too.
pub proof fn stands_after_events(
  account: Account,
  catalog: Catalog,
  today: Day,
  events: [Event],
  sales: [Sale],
) {
  require account.follows(events, sales), catalog.follows(events)
  claim history.is_standing_after(
    events,
    sales,
    account.standing(catalog, today),
    account.sale(),
    today,
  )

  standing = account.standing(catalog, today)
  prove every line in standing.spots { history.has_right_missing_days(line, events) } by {
    first = line.first_day.day_number()
    last = line.last_day.day_number()
    prove catalog.missing_days(episode_of(line.spot), first, last)
      == history.missing_days(events, episode_of(line.spot), first, last)
  }

  prove every line in standing.spots { history.has_right_count(line, events, today) } by {
    first = line.first_day.day_number()
    last = min(line.last_day.day_number(), today)
    prove catalog.proper_downloads(line.spot, first, last)
      == history.proper_downloads(events, line.spot, first, last)
  }
}
