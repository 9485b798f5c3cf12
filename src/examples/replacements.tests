// When a replacement can be offered or withdrawn, and what the text says of those that are left.
import ../catalog { Spot }
import ../problem { Refusal }
import ../samples { accepted, crime, day, food, offered, released, withdrawn }
import ../statement
import ./spring { april, march, report_on, single, standing_on, usual_start, window }

test "an overdue offer can be withdrawn and offered again, unless it was accepted" {
  events =
    usual_start() + [offered(march(15), food("7"), march(20), 300), withdrawn(march(22), food("7"))]

  expect standing_on(march(22), events).spots.map(line => line.spot) == [crime("1")]
  again = standing_on(march(22), events + [offered(march(22), food("7"), march(25), 300)])
  expect again.spots[1].spot == food("7") and again.spots[1].first_day == day(march(25))

  expect standing_on(march(22), events + [accepted(march(16), food("7"))]) fails Refusal {
    subject: :event(3),
    problem: :air_date_passed,
  }
}

test "the text doesn't ask for a replacement once no more are allowed" {
  events = usual_start() + [offered(march(15), crime("4"), march(22), 100)]
  expect statement.text(report_on(march(16), events, [single(limit: 1)])).lines()[7..9] == [
    "  100 on its way, 200 not covered. No more replacements are allowed.",
    "  If no more arrive, a refund of 15.00 is due on 2027-04-05.",
  ]

  expect statement.text(report_on(march(16), events, [single(limit: 2)])).lines()[7..9] == [
    "  100 on its way, 200 still to arrange.",
    "  If no more arrive, a refund of 15.00 is due on 2027-04-14.",
  ]

  expect standing_on(march(16), events, single(limit: 1)).replacements_left == 0
  expect standing_on(march(16), events, single(limit: 2)).replacements_left == 1
}

test "it says that none are allowed even if all that's outstanding is on its way" {
  report = report_on(march(1), [released(march(1), crime("1"))], [single(limit: 0)])
  expect statement.text(report).lines()[7]
    == "  1,000 on its way, 0 not covered. No more replacements are allowed."
}

test "the eve of the deadline still asks for a replacement, though no later offer is taken" {
  text = statement.text(report_on(april(13), usual_start()))
  expect text.contains("\n  0 on its way, 300 still to arrange.\n")

  pre = Spot { ..crime("5"), slot: "pre" }
  last = standing_on(april(13), usual_start() + [offered(april(13), pre, april(13), 300)]).spots[1]
  expect last.state == :late and window(last) == (april(13), april(13))

  too_late = usual_start() + [offered(april(14), pre, april(14), 300)]
  expect report_on(april(14), too_late) fails Refusal {
    subject: :event(2),
    problem: :airs_too_late,
  }
}
