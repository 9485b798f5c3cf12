// Which days a faulty reading spoils.
import ../event { Event }
import ../problem { Refusal }
import ../samples { crime, day, downloads, faulty, fixed, refunded, released }
import ../standing { Refund }
import ./spring { april, march, standing_on }

// The release, five days' downloads, and a fault on March 1 that's fixed on the 2nd.
fn fixed_once() -> List<Event> {
  figures = [(1, 200), (2, 600), (3, 100), (10, 20), (11, 30)]
  [released(march(1), crime("1"))]
    + figures.map(((date, count)) => downloads(march(date), crime("1"), count))
    + [faulty(march(1), crime("1")), fixed(march(2), crime("1"))]
}

test "a second fault spoils only the days from its date until its fix" {
  events = fixed_once() + [faulty(march(10), crime("1")), fixed(march(11), crime("1"))]
  standing = standing_on(april(14), events)
  expect standing.balance.delivered == 730 and standing.status == :refund_due
  expect standing.refund == Refund { due_on: day(april(14)), amount: 13.50 }
}

test "a second fault that's reported twice and not fixed spoils every day from the first report" {
  events = fixed_once() + [faulty(march(10), crime("1")), faulty(march(12), crime("1"))]
  standing = standing_on(march(12), events)
  expect standing.spots[0].state == :faulty
  expect standing.spots[0].counted == 700 and standing.spots[0].credited == 700
  expect standing.balance.outstanding == 300 and standing.balance.on_its_way == 0
}

test "a fault on a fix's date, listed after it, says that the fix never worked" {
  events = fixed_once() + [faulty(march(2), crime("1")), fixed(march(11), crime("1"))]
  standing = standing_on(april(14), events)
  expect standing.balance.delivered == 30 and standing.status == :refund_due
  expect standing.refund == Refund { due_on: day(april(14)), amount: 48.50 }
}

test "the good days between two faults can't be refunded" {
  events = fixed_once() + [faulty(march(10), crime("1")), fixed(march(11), crime("1"))]
  expect standing_on(april(14), events + [refunded(april(14), 270)]).already_refunded == 13.50
  expect standing_on(april(14), events + [refunded(april(14), 970)]) fails Refusal {
    problem: :not_outstanding,
    ..,
  }
}
