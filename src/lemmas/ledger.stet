// Lemmas for the proofs about a ledger.
part of ledger

// What the ledger holds stands in for the earlier events.
proof fn books_as_history_does(ledger: Ledger, event: Event) {
  claim every earlier: List<Event> {
    every position, account in ledger.accounts {
      if ledger.follows(earlier) {
        ledger.bookings_after(event, account)
          == history.bookings(earlier + [event], ledger.sales(), account.sale())
      }
    }
  } by {
    books_one_account(ledger, earlier, event, position)
  }
}

proof fn books_one_account(ledger: Ledger, earlier: [Event], event: Event, position: Int) {
  require ledger.follows(earlier), 0 <= position < ledger.accounts.size
  claim ledger.bookings_after(event, ledger.accounts[position])
    == history.bookings(earlier + [event], ledger.sales(), ledger.accounts[position].sale())

  account = ledger.accounts[position]
  prove (earlier + [event])[..earlier.size] == earlier
  prove account.starts_by_rules(ledger.catalog)
    == history.window_starts(earlier, account.bookings, account.sale())
  prove every at, other in ledger.sales() {
    other.sponsor == ledger.accounts[at].sponsor
      and history.bookings(earlier, ledger.sales(), other) == ledger.accounts[at].bookings
  }
}

// Each account's standing is right by itself, and the ledger keeps their spots apart.
proof fn standings_are_right(ledger: Ledger, standings: [Standing], today: Day) {
  spec sales = ledger.sales()

  require standings.size == ledger.accounts.size
  require every account in ledger.accounts { account.standing(ledger.catalog, today) returns _ }
  require every at, account in ledger.accounts {
    standings[at] == account.standing(ledger.catalog, today)
  }

  claim every events: List<Event> {
    every at, sold in sales {
      if ledger.follows(events) {
        history.is_standing_after(events, sales, standings[at], sold, today)
      }
    }
  }

  claim rules.credits_each_spot_once(standings)
  claim every events: List<Event> {
    if ledger.follows(events) { harm.repeats_no_listeners(standings, sales, events) }
  }

  prove every events: List<Event> {
    every at, each in ledger.accounts {
      if ledger.follows(events) {
        history.is_standing_after(events, sales, standings[at], each.sale(), today)
      }
    }
  } by {
    stands_after_events(each, ledger.catalog, today, events, sales)
  }

  // Each line's spot has that promise as its one holder, so it isn't credited anywhere else.
  prove every position, each in ledger.accounts {
    standings[position].spots.size == each.bookings.size
      and every at, line in standings[position].spots {
        line.spot == each.bookings[at].spot and ledger.lineups.holder(line.spot) == position
      }
  }

  prove rules.credits_each_spot_once(standings)

  // The sales are the accounts', so each has its own id and its own standing.
  prove every at, sold in sales {
    sold == ledger.accounts[at].sale() and ledger.positions.get(sold.promise.id) == at
  }

  prove every events: List<Event> {
    if ledger.follows(events) { harm.repeats_no_listeners(standings, sales, events) }
  } by {
    if ledger.follows(events) {
      harm.rules_repeat_no_listeners(standings, sales, events, today)
    }
  }
}
