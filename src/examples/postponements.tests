// What postponing an episode does to its spots, and what happens near the deadline.
// src/main.tests has the refusals.
import ../catalog { Spot }
import ../contract { Contract, Promise }
import ../event { Event }
import ../problem { Refusal }
import ../samples {
  accepted, aired, crime, day, downloads, food, offered, postponed, released, waived, withdrawn,
}
import ../standing { Refund, Shortfall }
import ../statement
import ./spring {
  april, campaign, february, march, may, report_on, single, standing_on, usual_start, window,
}

test "a postponed episode has its whole window" {
  late = aired(march(11), crime("1"), 600) + [downloads(march(24), crime("1"), 400)]
  standing = standing_on(march(25), late + [postponed(february(26), crime("1"), march(11))])
  expect standing.status == :settled and standing.spots[0].state == :closed
  expect window(standing.spots[0]) == (march(11), march(24)) and standing.spots[0].credited == 1000
  expect standing_on(march(25), late).spots[0].counted == 600
}

test "a postponed episode that comes out sooner is counted from its release" {
  (release, last) = each((march(5), march(18)), (february(27), march(12)))
  history = [postponed(february(26), crime("1"), march(11))] + aired(release, crime("1"), 1000)
  standing = standing_on(release, history)
  expect standing.status == :settled and window(standing.spots[0]) == (release, last)
}

test "a late spot that's postponed is upcoming again, until its new date has ended" {
  history: List<Event> = [postponed(march(3), crime("1"), march(10))]
  before = report_on(march(2), history, [campaign()])
  expect before.promises[0].spots[0].state == :late
  expect statement.text(before).contains("2,000 on its way, 1,000 still to arrange.")

  after = report_on(march(3), history, [campaign()])
  expect after.promises[0].spots[0].state == :upcoming
  expect window(after.promises[0].spots[0]) == (march(10), march(23))
  expect statement.text(after).contains("3,000 on its way, 0 still to arrange.")

  expect standing_on(march(10), history, campaign()).spots[0].state == :late
  closed = standing_on(march(24), history, campaign()).spots[0]
  expect closed.state == :closed
  expect closed.shortfall == Shortfall { opened_on: day(march(24)), downloads: 1000 }
}

test "a postponement can reopen a closed spot, and the replacement that was offered for it stays" {
  history = [
    offered(march(16), crime("5"), march(22), 1000),
    postponed(march(18), crime("1"), march(25)),
  ]

  before = standing_on(march(17), history)
  expect before.status == :short and before.spots[0].state == :closed
  expect before.spots[0].shortfall?.downloads == 1000

  after = standing_on(march(18), history)
  expect after.status == :counting and after.spots.map(line => line.state) == [:upcoming, :upcoming]
  expect window(after.spots[0]) == (march(25), april(7)) and after.spots[0].shortfall is none
  expect after.balance.on_its_way == 1000 and after.refund?.due_on == day(april(14))
}

test "a postponement of a misspelled episode is taken, and moves no window" {
  history = [postponed(february(26), crime("01"), march(16))] + aired(march(16), crime("1"), 1200)
  standing = standing_on(april(14), history)
  expect window(standing.spots[0]) == (march(1), march(14)) and standing.balance.delivered == 0
  expect standing.status == :refund_due and standing.refund?.amount == 50.00
}

test "a second postponement replaces the first" {
  history = [postponed(march(3), crime("1"), march(10)), postponed(march(5), crime("1"), march(7))]
  line = standing_on(march(5), history, campaign()).spots[0]
  expect line.state == :upcoming and window(line) == (march(7), march(20))
}

fn replacement_postponed(to: Int = march(27)) -> List<Event> {
  usual_start()
    + [offered(march(15), crime("5"), march(20), 300), postponed(march(21), crime("5"), to)]
}

test "a postponed replacement is counted from its new date, but is withdrawn by its own" {
  waiting = standing_on(march(21), replacement_postponed())
  expect waiting.spots[1].state == :upcoming and window(waiting.spots[1]) == (march(27), april(9))
  expect waiting.balance.on_its_way == 300
  expect report_on(
    march(22),
    replacement_postponed() + [withdrawn(march(22), crime("5"))],
  ) fails Refusal { subject: :event(4), problem: :air_date_passed }

  history = replacement_postponed()
    + aired(march(27), crime("5"), 200)
    + [downloads(april(9), crime("5"), 50), downloads(april(10), crime("5"), 50)]
  ended = standing_on(april(14), history)
  expect ended.spots[1].credited == 250 and ended.balance.outstanding == 50
  expect ended.status == :refund_due
  expect ended.refund == Refund { due_on: day(april(14)), amount: 2.50 }
}

test "a spot that's booked afterward goes by the new date, unless its own is later" {
  pre = Spot { ..crime("5"), slot: "pre" }
  post = Spot { ..crime("5"), slot: "post" }
  history = replacement_postponed() + [
    offered(march(22), pre, march(25), 100),
    offered(march(22), post, march(29), 100),
    accepted(march(22), pre),
    accepted(march(22), post),
  ]

  expect standing_on(march(22), history).spots[2..].map(line => line.first_day)
    == [day(march(27)), day(march(29))]
}

test "an offer is made by its own date, even in an episode that's postponed past the deadline" {
  history: List<Event> = [postponed(march(2), crime("5"), april(20))]
  expect standing_on(march(3), history + [offered(march(3), crime("5"), april(13), 1)]).spots.size
    == 2
  expect report_on(march(3), history + [offered(march(3), crime("5"), march(2), 1)]) fails Refusal {
    problem: :air_date_passed,
    ..,
  }
}

test "however far a paid spot is postponed, the refund is due by the contract's deadline" {
  last_of_9999 = 2_932_896
  history = [postponed(march(2), crime("1"), each(march(11), march(31), april(14), last_of_9999))]
  standing = standing_on(april(14), history)
  expect standing.status == :refund_due and standing.spots[0].state == :closed
  expect standing.refund == Refund { due_on: day(april(14)), amount: 50.00 }
}

test "a paid window waits only as long as it can still be whole by the deadline" {
  history = [postponed(march(2), crime("1"), april(5))]
    + aired(april(5), crime("1"), 600)
    + [downloads(april(13), crime("1"), 100), downloads(april(14), crime("1"), 300)]
  waiting = standing_on(april(4), history)
  expect waiting.spots[0].state == :upcoming and waiting.balance.on_its_way == 1000

  ended = standing_on(april(14), history)
  expect window(ended.spots[0]) == (march(31), april(13)) and ended.spots[0].credited == 700
  expect ended.status == :refund_due
}

test "nothing is on its way from a spot that's postponed to the deadline" {
  paid = standing_on(march(2), [postponed(march(2), crime("1"), april(14))])
  expect paid.spots[0].state == :late and paid.balance.on_its_way == 0
  free = standing_on(march(21), replacement_postponed(to: april(14)))
  expect free.spots[1].state == :late and free.balance.on_its_way == 0
  expect window(free.spots[1]) == (april(14), april(13))
}

test "an offer that's postponed past the deadline can still hold the last attempt" {
  history = replacement_postponed(to: may(29))
  standing = standing_on(march(22), history, single(limit: 1))
  expect standing.replacements_left == 0 and standing.refund?.due_on == day(april(14))

  other = history + [offered(march(22), crime("6"), march(25), 300)]
  expect report_on(march(22), other, [single(limit: 1)]) fails Refusal {
    subject: :event(4),
    problem: :no_attempts_left,
  }
}

test "a postponement on or after a promise's refund date leaves its refund due" {
  (on, to) = each((march(21), march(25)), (march(15), march(25)), (may(21), may(32)))
  standing = standing_on(on, [postponed(on, crime("1"), to)], single(limit: 0))
  expect standing.spots[0].state == :closed and window(standing.spots[0]) == (march(1), march(14))
  expect standing.status == :refund_due
  expect standing.refund == Refund { due_on: day(march(15)), amount: 50.00 }
}

test "a postponement on the day before the refund date applies" {
  standing = standing_on(march(14), [postponed(march(14), crime("1"), march(25))], single(limit: 0))
  expect window(standing.spots[0]) == (march(25), april(7))
  expect standing.status == :counting and standing.refund?.due_on == day(april(8))
}

test "a postponement that comes too late leaves what an earlier one gave" {
  history = [
    postponed(february(26), crime("1"), march(5)),
    postponed(march(19), crime("1"), march(25)),
  ]
  standing = standing_on(march(19), history, single(limit: 0))
  expect window(standing.spots[0]) == (march(5), march(18)) and standing.status == :refund_due
  expect standing.refund == Refund { due_on: day(march(19)), amount: 50.00 }
}

test "a postponement that's too late for one promise still applies to another" {
  pre = Promise { ..single().promises[0], id: "q", spot: Spot { ..crime("1"), slot: "pre" } }
  bolt = Contract { ..single(), id: "d", sponsor: "Bolt", promises: [pre] }
  history = [postponed(march(21), crime("1"), march(25))] + aired(march(25), crime("1"), 1000)
  report = report_on(march(25), history, [single(limit: 0), bolt])
  expect report.promises[1].status == :settled
  expect window(report.promises[1].spots[0]) == (march(25), april(7))
  expect report.promises[0].balance.delivered == 0 and report.promises[0].status == :refund_due
  expect report.promises[0].refund == Refund { due_on: day(march(15)), amount: 50.00 }
}

test "a promise has a refund date even if nothing is outstanding" {
  history = [waived(march(2), 1000), postponed(march(15), crime("1"), march(25))]
  standing = standing_on(march(15), history, single(limit: 0))
  expect standing.status == :settled and window(standing.spots[0]) == (march(1), march(14))
}

test "the refund date goes by the events before the postponement, even those of its own day" {
  offer = offered(march(2), food("5"), march(3), 1000)
  acceptance = accepted(march(20), food("5"))
  postponement = postponed(march(20), crime("1"), march(25))
  too_late = standing_on(march(20), [offer, acceptance, postponement], single(limit: 1))
  expect too_late.refund?.due_on == day(march(17))
  in_time = standing_on(march(20), [offer, postponement, acceptance], single(limit: 1))
  expect in_time.refund?.due_on == day(april(8))
}

test "a postponement can move back a deadline that an early release brought forward" {
  (to, due) = each((march(8), april(21)), (march(12), april(25)), (march(20), april(28)))
  history: List<Event> = [released(march(5), food("3")), postponed(march(6), crime("1"), to)]
  expect standing_on(march(6), history, campaign()).refund?.due_on == day(due)
}
