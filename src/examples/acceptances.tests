// Which offers need the sponsor's acceptance, and what an acceptance changes.
import ../catalog { Spot }
import ../contract { Contract, Promise }
import ../event { Event }
import ../samples {
  accepted, aired, crime, day, downloads, food, offered, promise, released, withdrawn,
}
import ../standing { Refund }
import ./spring { april, march, report_on, single, standing_on, usual_start }

test "a second slot in the paid episode counts only if it's accepted" {
  post = Spot { ..crime("1"), slot: "post" }
  events = usual_start() + [offered(march(1), post, march(1), 300)]
  unanswered = standing_on(april(14), events)
  expect unanswered.spots[1].state == :not_accepted and unanswered.spots[1].counted == 0
  expect unanswered.balance.delivered == 700 and unanswered.status == :refund_due
  expect unanswered.refund == Refund { due_on: day(april(14)), amount: 15.00 }

  agreed = standing_on(april(14), events + [accepted(march(5), post)])
  expect agreed.spots[1].counted == 700 and agreed.spots[1].credited == 300
  expect agreed.status == :settled
}

test "a second slot in a replacement's episode counts and uses an attempt only if it's accepted" {
  pre = Spot { ..crime("4"), slot: "pre" }
  post = Spot { ..crime("4"), slot: "post" }
  events = usual_start() + [
    offered(march(15), pre, march(22), 150),
    offered(march(15), post, march(22), 150),
    released(march(22), pre),
    downloads(march(22), pre, 100),
  ]

  unanswered = standing_on(april(5), events, single(limit: 2))
  expect unanswered.status == :short and unanswered.balance.delivered == 800
  expect unanswered.spots[2].state == :not_accepted and unanswered.replacements_left == 1
  expect unanswered.refund == Refund { due_on: day(april(14)), amount: 10.00 }

  agreed = standing_on(april(5), events + [accepted(march(16), post)], single(limit: 2))
  expect agreed.status == :refund_due and agreed.balance.delivered == 900
  expect agreed.replacements_left == 0
  expect agreed.refund == Refund { due_on: day(april(5)), amount: 5.00 }
}

// The promise "q" is like the first, but on crime/2/mid by March 20.
fn with_second_promise(sponsor: Str = "Acme", is_apart: Bool = false) -> List<Contract> {
  q = Promise { ..promise(), id: "q", spot: crime("2"), airs_by: day(march(20)) }
  if is_apart {
    return [single(), Contract { ..single(), id: "d", sponsor, promises: [q] }]
  }

  [Contract { ..single(), promises: single().promises + [q] }]
}

const second_post = Spot { show: "crime", episode: "2", slot: "post" }

fn offered_beside_second() -> List<Event> {
  usual_start()
    + [offered(march(15), second_post, march(20), 300)]
    + aired(march(20), crime("2"), 1000)
}

test "an offer beside the sponsor's spot under another promise counts only if it's accepted" {
  contracts = with_second_promise(is_apart: each(false, true))
  unanswered = report_on(april(14), offered_beside_second(), contracts).promises
  expect unanswered.map(standing => standing.status) == [:refund_due, :settled]
  expect unanswered[0].spots[1].state == :not_accepted and unanswered[0].refund?.amount == 15.00

  agreed = offered_beside_second() + [accepted(march(16), second_post)]
  expect report_on(april(14), agreed, contracts).promises
    .all(standing => standing.status is :settled)
}

test "an offer beside another sponsor's spot needs no acceptance" {
  contracts = with_second_promise(each("Bolt", "acme"), is_apart: true)
  standings = report_on(april(14), offered_beside_second(), contracts).promises
  expect standings.all(standing => standing.status is :settled)
}

test "an offer beside the sponsor's offer under another promise needs one, unless that's withdrawn" {
  pre = Spot { ..crime("5"), slot: "pre" }
  post = Spot { ..crime("5"), slot: "post" }
  events = usual_start()
    + [offered(march(15), pre, march(25), 300), offered(march(17), post, march(25), 100, "q")]
  both = report_on(march(17), events, with_second_promise()).promises
  expect both.map(standing => standing.spots[1].state) == [:upcoming, :not_accepted]

  alone = report_on(march(17), events + [withdrawn(march(16), pre)], with_second_promise()).promises
  expect alone[1].spots[1].state == :upcoming

  afterward =
    report_on(march(18), events + [withdrawn(march(18), pre)], with_second_promise()).promises
  expect afterward[1].spots[1].state == :not_accepted
}

// An offer on another show, whose episode comes out on time with these downloads.
fn aired_unanswered(count: Int) -> List<Event> {
  usual_start()
    + [offered(march(15), food("7"), march(20), 300)]
    + aired(march(20), food("7"), count)
}

test "an acceptance after the deadline can cancel a refund that was due" {
  history = aired_unanswered(300) + [accepted(april(20), food("7"))]
  before = standing_on(april(19), history)
  expect before.status == :refund_due
  expect before.refund == Refund { due_on: day(april(14)), amount: 15.00 }

  after = standing_on(april(20), history)
  expect after.status == :settled and after.balance.delivered == 1000
}

test "an offer that needs an acceptance doesn't close, or miss any figures, until it has one" {
  unanswered = standing_on(april(14), aired_unanswered(100))
  expect unanswered.spots[1].state == :not_accepted
  expect unanswered.spots[1].days_without_figure is none
  expect unanswered.status == :refund_due and unanswered.refund?.amount == 15.00

  agreed = standing_on(april(14), aired_unanswered(100) + [accepted(april(14), food("7"))])
  expect agreed.spots[1].state == :closed and agreed.spots[1].credited == 100
  expect agreed.spots[1].days_without_figure == 13
  expect agreed.status == :refund_due and agreed.refund?.amount == 10.00
}
