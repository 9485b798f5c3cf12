import ./contract { Promise }
import ./samples { acme, crime, day, downloads, offered, promise, released }

// The sample contract, with these promises added.
fn acme_with(more: [Promise]) -> Contract { Contract { ..acme(), promises: [promise()] + more } }

fn promise_on(episode: Str, airs_by: Int) -> Promise {
  Promise { ..promise(), id: episode, spot: crime(episode), airs_by: day(airs_by) }
}

test "the history is sorted, and what comes after the date is left out" {
  history = [downloads(12, crime("1"), 5), downloads(11, crime("1"), 70), released(10, crime("1"))]
  book = Book { contracts: [acme()], history: copy history }
  expect report(book, day(11)).promises[0].balance.delivered == 70
  expect report(book, day(12)).promises[0].balance.delivered == 75
}

test "a refusal gives the event's place in the history as it was listed" {
  history: List<Event> = [released(11, crime("1")), released(10, crime("1"))]
  expect report(Book { contracts: [acme()], history }, day(20)) fails Refusal {
    subject: :event(0),
    problem: :released_twice,
  }
}

test "a sponsor's total has the refunds that are due, and the date of the next" {
  contracts: List<Contract> = [
    acme_with([promise_on("2", 11), promise_on("3", 30), promise_on("4", 20)]),
    Contract { ..acme(), sponsor: "Bolt", promises: [promise_on("5", 10)] },
  ]

  expect report(Book { contracts }, day(36)).sponsors == [
    SponsorTotal {
      sponsor: "Acme",
      balance: Balance.new(4000),
      refund_due: 100.00,
      next_refund_on: day(45),
    },
    SponsorTotal { sponsor: "Bolt", balance: Balance.new(1000), refund_due: 50.00 },
  ]
}

test "contracts that are too large to add up are refused" {
  huge = each(
    Promise { ..promise_on("2", 10), downloads: Int.max_value() },
    Promise { ..promise_on("2", 10), price: Money.units(Int.max_value()) },
  )

  expect report(Book { contracts: [acme_with([huge])] }, day(0)) fails Refusal {
    subject: :promise("2"),
    problem: :too_large,
  }
}

test "a promise can run from the calendar's first day, or until its last" {
  first = -719_528
  last = 2_932_896
  start = each(first, last - 25)
  contract = Contract { ..acme(), promises: [promise_on("1", start)] }
  history: List<Event> = [
    released(start, crime("1")),
    downloads(start, crime("1"), 700),
    offered(start, crime("2"), start + 24, 300, to: "1"),
  ]

  standing = report(Book { contracts: [contract], history }, day(last)).promises[0]
  expect standing.status == :refund_due and standing.balance.delivered == 700
  expect standing.refund?.due_on == day(start + 25)
  expect standing.spots[1].shortfall?.opened_on == day(start + 25)
}

test "an empty book has an empty report" {
  expect report(Book { contracts: [] }, day(0))
    == Report { date: day(0), sponsors: [], promises: [] }
}

test "at the end of a window's last day, nothing more is on its way" {
  history: List<Event> = [released(10, crime("1")), downloads(10, crime("1"), 700)]
  book = Book { contracts: [acme()], history }
  expect report(book, day(13)).sponsors[0].balance.on_its_way == 300
  expect report(book, day(14)).sponsors[0].balance.on_its_way == 0
}

test "an episode that isn't out by the end of its day is late, and isn't on its way" {
  book = Book { contracts: [acme()] }
  expect report(book, day(9)).promises[0].spots[0].state == :upcoming
  expect report(book, day(9)).sponsors[0].balance.on_its_way == 1000
  expect report(book, day(10)).promises[0].spots[0].state == :late
  expect report(book, day(10)).sponsors[0].balance.on_its_way == 0
}
