// Which refunds and waivers are taken, and what they leave owed.
import ../event { Event }
import ../problem { Refusal }
import ../samples { crime, downloads, refunded, released, waived }
import ./spring { april, march, report_on, standing_on, usual_start }

test "a refund or a waiver that's listed twice is refused the second time" {
  write_off = each(refunded(march(20), 150), waived(march(20), 150))
  between: List<Event> = each([], [downloads(march(20), crime("1"), 5), refunded(march(21), 1)])
  events = usual_start() + [write_off] + between + [write_off]
  expect standing_on(april(14), events) fails Refusal {
    subject: :event(place),
    problem: :listed_twice,
  } and place == events.size - 1
}

test "a refund is no repeat of a waiver, or of one with another date or other downloads" {
  events = usual_start() + [refunded(march(20), 150)]
  once = standing_on(april(14), events)
  expect once.already_refunded == 7.50 and once.refund?.amount == 7.50

  other = each(refunded(march(21), 150), waived(march(20), 150))
  expect standing_on(april(14), events + [other]).status == :settled
  expect standing_on(april(14), events + [refunded(march(20), 100)]).refund?.amount == 2.50
}

test "a refund is checked against the events that are listed before it" {
  release = released(march(1), crime("1"))
  figure = downloads(march(1), crime("1"), 700)
  refund = refunded(march(1), 500)
  standing = standing_on(march(1), [release, refund, figure])
  expect standing.status == :settled and standing.balance.delivered == 500
  expect standing.already_refunded == 25.00
  expect standing.spots[0].counted == 700 and standing.spots[0].credited == 500

  expect report_on(march(1), [release, figure, refund]) fails Refusal {
    subject: :event(2),
    problem: :not_outstanding,
  }
}
