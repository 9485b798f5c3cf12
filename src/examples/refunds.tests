// Which refunds and waivers are taken, and what they leave owed.
import ../event { Event }
import ../problem { Refusal }
import ../samples { crime, downloads, refunded, waived }
import ./spring { april, march, standing_on, usual_start }

test "a refund or a waiver that's listed twice is refused the second time" {
  write_off = each(refunded(march(20), 150), waived(march(20), 150))
  between: List<Event> = each([], [downloads(march(20), crime("1"), 5), refunded(march(21), 1)])
  events = usual_start() + [write_off] + between + [write_off]
  expect standing_on(april(14), events) fails Refusal {
    subject: :event(place),
    problem: :listed_twice,
  } and place == events.size - 1
}

test "a refund is no repeat of a waiver, or of one with another date or other downloads" {
  events = usual_start() + [refunded(march(20), 150)]
  once = standing_on(april(14), events)
  expect once.already_refunded == 7.50 and once.refund?.amount == 7.50

  other = each(refunded(march(21), 150), waived(march(20), 150))
  expect standing_on(april(14), events + [other]).status == :settled
  expect standing_on(april(14), events + [refunded(march(20), 100)]).refund?.amount == 2.50
}
