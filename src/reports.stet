// Puts a book's events through a ledger in order of date, and adds up each sponsor's promises.
import json { Json }
import time { Date }
import ./balance { Balance, Money }
import ./contract { Contract }
import ./event { Event }
import ./harm
import ./history
import ./ledger { Ledger }
import ./problem { Refusal }
import ./rules
import ./standing { Standing }

pub data Book is Json { contracts: List<Contract>, history: List<Event> = [] }

pub data Report is Json { date: Date, sponsors: List<SponsorTotal>, promises: List<Standing> }

pub data SponsorTotal is Json {
  sponsor: Text,
  balance: Balance,
  refund_due: Money = 0,         // What the sponsor can claim now.
  next_refund_on: Date? = none,  // The first of its refunds that isn't due yet.
}

// Reports on the end of `date`, as if nothing later had happened yet. The history may be in any
// order, and events of the same date are taken as they're listed.
pub fn report(book: Book, date: Date) -> Report fails Refusal {
  spec events = events_through(book.history, date)
  spec sales = rules.sales(book.contracts)

  // Each promise of each contract is reported once, as the events up to that day leave it.
  claim if succeeds {
    result.date == date and result.promises.size == sales.size and every at, sold in sales {
      history.is_standing_after(events, sales, result.promises[at], sold, date.day_number())
    }
  }

  claim if succeeds { harm.repeats_no_write_off(events) }
  claim if succeeds { harm.repeats_no_listeners(result.promises, sales, events) }
  claim if succeeds { rules.credits_each_spot_once(result.promises) }
  claim if succeeds { rules.are_totals_of(result.sponsors, result.promises) }

  claim if succeeds {
    every at, sold in sales {
      harm.is_harmless(result.promises[at], sold, book.history, date)
    }
  }

  claim if succeeds {
    every at, sold in sales {
      harm.starts_windows_fairly(result.promises[at], sales, sold, events)
    }
  }

  var ledger = Ledger.new(book.contracts)
  positions = positions_by_date(book.history)
  spec listed = positions.map(position => book.history[position])
  spec var taken = 0
  for at, position in positions {
    invariant taken == at and ledger.sales() == sales
    invariant ledger.follows(listed[..at])
    invariant harm.repeats_no_write_off(listed[..at])

    event = book.history[position]
    if event.date() > date { break }
    ledger.record(event) catch problem { fail Refusal { subject: :event(position), problem } }
    spec taken += 1
  }

  // The list is in order of date, so the events that were taken are just those up to the day.
  prove listed[..taken].filter(event => event.date() <= date) == listed[..taken]
  prove listed[taken..].filter(event => event.date() <= date) == []
  prove events == listed[..taken]  // This is the history that the claim is about.

  promises = ledger.standings(date) catch _ { panic("no later event was recorded") }
  prove is_permutation(listed, book.history) by {
    permutation_of_positions(positions, book.history)
  }

  prove every at, sold in sales { harm.is_harmless(promises[at], sold, book.history, date) } by {
    harm.rules_do_no_harm(promises[at], sales, sold, book.history, listed, date)
  }

  prove every at, sold in sales {
    harm.starts_windows_fairly(promises[at], sales, sold, events)
  } by {
    harm.rules_start_windows_fairly(promises[at], sales, sold, events, date.day_number())
  }

  Report { date, sponsors: sponsor_totals(promises), promises }
}

// The events of that day and before, in the order that they're taken.
spec fn events_through(events: [Event], date: Date) -> [Event] {
  positions_by_date(events).map(position => events[position]).filter(event => event.date() <= date)
}

fn positions_by_date(events: [Event]) -> List<Int> {
  // Each event is there once, by date, and those of one date are as they were listed.
  claim is_permutation(result, range_list(0, events.size))
  claim every position in result { 0 <= position < events.size }
  claim every j, later in result {
    every earlier in result[..j] {
      events[earlier].date() < events[later].date()
        or (events[earlier].date() == events[later].date() and earlier < later)
    }
  }

  var positions = List.filled_by(events.size, position => position)
  positions.sort_by_int(position => events[position].date().day_number())
  positions
}

// Adds up the promises of each sponsor, in the order that the sponsors first appear.
pub fn sponsor_totals(promises: [Standing]) -> List<SponsorTotal> {
  claim rules.are_totals_of(result, promises)

  var totals = Map<Text, SponsorTotal>()
  for at, standing in promises {
    invariant every done in promises[..at] { totals.has(done.sponsor) }
    invariant every sponsor, total in totals {
      total.sponsor == sponsor and rules.is_total_of(total, promises[..at])
    }

    prove promises[..at + 1] == promises[..at] + [standing]
    prove if not totals.has(standing.sponsor) {
      promises[..at].filter(done => done.sponsor == standing.sponsor) == []
    }

    empty = SponsorTotal { sponsor: standing.sponsor, balance: Balance.new(0) }
    totals.get_or_insert(standing.sponsor, empty).add(standing)
  }

  totals.values()
}

fn SponsorTotal.add(edit self, standing: Standing) {
  claim @sponsor == old @sponsor
  claim every earlier: List<Standing> {
    if rules.adds_up(old self, earlier) { rules.adds_up(self, earlier + [standing]) }
  }

  @balance = @balance.plus(standing.balance)
  refund = standing.refund else return
  if standing.status is :refund_due {
    @refund_due += refund.amount
  } else {
    @next_refund_on = min(@next_refund_on else refund.due_on, refund.due_on)
  }
}

proof fn permutation_of_positions(positions: [Int], events: [Event]) {
  require is_permutation(positions, range_list(0, events.size))
  require every position in positions { 0 <= position < events.size }
  claim is_permutation(positions.map(position => events[position]), events)
}
