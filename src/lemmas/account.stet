// Lemmas for the proofs about an account.
part of account

proof fn latest_of_capped(days: [Int], capped: [Int], cap: Int) {
  require capped.size == days.size > 0
  require every at, day in capped { day == min(days[at], cap) }
  claim rules.latest(capped) == min(rules.latest(days), cap)
}

// The catalog and the account stand in for the events, so the standing is right for those too.
pub proof fn stands_after_events(
  account: Account,
  catalog: Catalog,
  today: Day,
  events: [Event],
  sales: [Sale],
) {
  require account.follows(events, sales), catalog.follows(events)
  claim history.is_standing_after(
    events,
    sales,
    account.standing(catalog, today),
    account.sale(),
    today,
  )

  standing = account.standing(catalog, today)
  prove every line in standing.spots { history.has_right_missing_days(line, events) } by {
    first = line.first_day.day_number()
    last = line.last_day.day_number()
    prove catalog.missing_days(episode_of(line.spot), first, last)
      == history.missing_days(events, episode_of(line.spot), first, last)
  }

  prove every line in standing.spots { history.has_right_count(line, events, today) } by {
    first = line.first_day.day_number()
    last = min(line.last_day.day_number(), today)
    prove catalog.proper_downloads(line.spot, first, last)
      == history.proper_downloads(events, line.spot, first, last)
  }
}
