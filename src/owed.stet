// The library's front door: contracts and a history go in, and a report comes out.
import json { Json }
import time { Date }
import ./balance { Balance, Money }
import ./contract { Contract }
import ./event { Event }
import ./ledger { Ledger }
import ./problem { Refusal }
import ./standing { Standing }

pub data Book is Json { contracts: List<Contract>, history: List<Event> = [] }

pub data Report is Json { date: Date, sponsors: List<SponsorTotal>, promises: List<Standing> }

pub data SponsorTotal is Json {
  sponsor: Text,
  balance: Balance,
  refund_due: Money = 0,         // What the sponsor can claim now.
  next_refund_on: Date? = none,  // The first of its refunds that isn't due yet.
}

// Reports on the end of `date`, as if nothing later had happened yet. The history may be in any
// order, and events of the same date are taken as they're listed.
pub fn report(book: Book, date: Date) -> Report fails Refusal {
  var ledger = Ledger.new(book.contracts)
  var positions = List.filled_by(book.history.size, position => position)
  positions.sort_by_int(position => book.history[position].date().day_number())
  for position in positions {
    event = book.history[position]
    if event.date() > date { break }
    ledger.record(event) catch problem { fail Refusal { subject: :event(position), problem } }
  }

  promises = ledger.standings(date) catch _ { panic("no later event was recorded") }
  Report { date, sponsors: sponsor_totals(promises), promises }
}

// Adds up the promises of each sponsor, in the order that the sponsors first appear.
pub fn sponsor_totals(promises: [Standing]) -> List<SponsorTotal> {
  var totals = Map<Text, SponsorTotal>()
  for standing in promises {
    empty = SponsorTotal { sponsor: standing.sponsor, balance: Balance.new(0) }
    totals.get_or_insert(standing.sponsor, empty).add(standing)
  }

  totals.values()
}

fn SponsorTotal.add(edit self, standing: Standing) {
  @balance = @balance.plus(standing.balance)
  refund = standing.refund else return
  if standing.status is :refund_due {
    @refund_due += refund.amount
  } else {
    @next_refund_on = min(@next_refund_on else refund.due_on, refund.due_on)
  }
}
