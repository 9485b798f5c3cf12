// The owner's worked examples of one promise.
import json
import ./catalog { Spot }
import ./contract { Contract, Promise }
import ./event { Event }
import ./problem { Refusal }
import ./samples {
  accepted, aired, crime, day, downloads, faulty, fixed, food, offered, promise, recount, refunded,
  released, waived, withdrawn,
}
import ./spring { april, march, report_on, single, standing_on, usual_start }
import ./standing { Refund }
import ./statement

// The release, five days' downloads, and a fault on March 1 that's fixed on the 2nd.
fn fixed_once() -> List<Event> {
  figures = [(1, 200), (2, 600), (3, 100), (10, 20), (11, 30)]
  [released(march(1), crime("1"))]
    + figures.map(((date, count)) => downloads(march(date), crime("1"), count))
    + [faulty(march(1), crime("1")), fixed(march(2), crime("1"))]
}

test "a second fault spoils only the days from its date until its fix" {
  events = fixed_once() + [faulty(march(10), crime("1")), fixed(march(11), crime("1"))]
  standing = standing_on(april(14), events)
  expect standing.balance.delivered == 730 and standing.status == :refund_due
  expect standing.refund == Refund { due_on: day(april(14)), amount: 13.50 }
}

test "a second fault that's reported twice and not fixed spoils every day from the first report" {
  events = fixed_once() + [faulty(march(10), crime("1")), faulty(march(12), crime("1"))]
  standing = standing_on(march(12), events)
  expect standing.spots[0].state == :faulty
  expect standing.spots[0].counted == 700 and standing.spots[0].credited == 700
  expect standing.balance.outstanding == 300 and standing.balance.on_its_way == 0
}

test "a fault on a fix's date, listed after it, says that the fix never worked" {
  events = fixed_once() + [faulty(march(2), crime("1")), fixed(march(11), crime("1"))]
  standing = standing_on(april(14), events)
  expect standing.balance.delivered == 30 and standing.status == :refund_due
  expect standing.refund == Refund { due_on: day(april(14)), amount: 48.50 }
}

test "the good days between two faults can't be refunded" {
  events = fixed_once() + [faulty(march(10), crime("1")), fixed(march(11), crime("1"))]
  expect standing_on(april(14), events + [refunded(april(14), 270)]).already_refunded == 13.50
  expect standing_on(april(14), events + [refunded(april(14), 970)]) fails Refusal {
    problem: :not_outstanding,
    ..,
  }
}

test "a second slot in the paid episode counts only if it's accepted" {
  post = Spot { ..crime("1"), slot: "post" }
  events = usual_start() + [offered(march(1), post, march(1), 300)]
  unanswered = standing_on(april(14), events)
  expect unanswered.spots[1].state == :not_accepted and unanswered.spots[1].counted == 0
  expect unanswered.balance.delivered == 700 and unanswered.status == :refund_due
  expect unanswered.refund == Refund { due_on: day(april(14)), amount: 15.00 }

  agreed = standing_on(april(14), events + [accepted(march(5), post)])
  expect agreed.spots[1].counted == 700 and agreed.spots[1].credited == 300
  expect agreed.status == :settled
}

test "a second slot in a replacement's episode counts and uses an attempt only if it's accepted" {
  pre = Spot { ..crime("4"), slot: "pre" }
  post = Spot { ..crime("4"), slot: "post" }
  events = usual_start() + [
    offered(march(15), pre, march(22), 150),
    offered(march(15), post, march(22), 150),
    released(march(22), pre),
    downloads(march(22), pre, 100),
  ]

  unanswered = standing_on(april(5), events, single(limit: 2))
  expect unanswered.status == :short and unanswered.balance.delivered == 800
  expect unanswered.spots[2].state == :not_accepted and unanswered.replacements_left == 1
  expect unanswered.refund == Refund { due_on: day(april(14)), amount: 10.00 }

  agreed = standing_on(april(5), events + [accepted(march(16), post)], single(limit: 2))
  expect agreed.status == :refund_due and agreed.balance.delivered == 900
  expect agreed.replacements_left == 0
  expect agreed.refund == Refund { due_on: day(april(5)), amount: 5.00 }
}

test "an overdue offer can be withdrawn and offered again, unless it was accepted" {
  events =
    usual_start() + [offered(march(15), food("7"), march(20), 300), withdrawn(march(22), food("7"))]

  expect standing_on(march(22), events).spots.map(line => line.spot) == [crime("1")]
  again = standing_on(march(22), events + [offered(march(22), food("7"), march(25), 300)])
  expect again.spots[1].spot == food("7") and again.spots[1].first_day == day(march(25))

  expect standing_on(march(22), events + [accepted(march(16), food("7"))]) fails Refusal {
    subject: :event(3),
    problem: :air_date_passed,
  }
}

test "the text doesn't ask for a replacement once no more are allowed" {
  events = usual_start() + [offered(march(15), crime("4"), march(22), 100)]
  expect statement.text(report_on(march(16), events, [single(limit: 1)])).lines()[7..9] == [
    "  100 on its way, 200 not covered. No more replacements are allowed.",
    "  If no more arrive, a refund of 15.00 is due on 2027-04-05.",
  ]

  expect statement.text(report_on(march(16), events, [single(limit: 2)])).lines()[7..9] == [
    "  100 on its way, 200 still to arrange.",
    "  If no more arrive, a refund of 15.00 is due on 2027-04-14.",
  ]

  expect standing_on(march(16), events, single(limit: 1)).replacements_left == 0
  expect standing_on(march(16), events, single(limit: 2)).replacements_left == 1
}

test "it says that none are allowed even if all that's outstanding is on its way" {
  expect statement.text(report_on(march(1), [released(march(1), crime("1"))], [single(limit: 0)]))
      .lines()[7]
    == "  1,000 on its way, 0 not covered. No more replacements are allowed."
}

test "a refund or a waiver that's listed twice is refused the second time" {
  write_off = each(refunded(march(20), 150), waived(march(20), 150))
  between: List<Event> = each([], [downloads(march(20), crime("1"), 5), refunded(march(21), 1)])
  events = usual_start() + [write_off] + between + [write_off]
  expect standing_on(april(14), events) fails Refusal {
    subject: :event(place),
    problem: :listed_twice,
  } and place == events.size - 1
}

test "a refund is no repeat of a waiver, or of one with another date or other downloads" {
  events = usual_start() + [refunded(march(20), 150)]
  once = standing_on(april(14), events)
  expect once.already_refunded == 7.50 and once.refund?.amount == 7.50

  other = each(refunded(march(21), 150), waived(march(20), 150))
  expect standing_on(april(14), events + [other]).status == :settled
  expect standing_on(april(14), events + [refunded(march(20), 100)]).refund?.amount == 2.50
}

// The promise "q" is like the first, but on crime/2/mid by March 20.
fn with_second_promise(sponsor: Str = "Acme", is_apart: Bool = false) -> List<Contract> {
  q = Promise { ..promise(), id: "q", spot: crime("2"), airs_by: day(march(20)) }
  if is_apart {
    return [single(), Contract { ..single(), id: "d", sponsor, promises: [q] }]
  }

  [Contract { ..single(), promises: single().promises + [q] }]
}

const second_post = Spot { show: "crime", episode: "2", slot: "post" }

fn offered_beside_second() -> List<Event> {
  usual_start()
    + [offered(march(15), second_post, march(20), 300)]
    + aired(march(20), crime("2"), 1000)
}

test "an offer beside the sponsor's spot under another promise counts only if it's accepted" {
  contracts = with_second_promise(is_apart: each(false, true))
  unanswered = report_on(april(14), offered_beside_second(), contracts).promises
  expect unanswered.map(standing => standing.status) == [:refund_due, :settled]
  expect unanswered[0].spots[1].state == :not_accepted and unanswered[0].refund?.amount == 15.00

  agreed = offered_beside_second() + [accepted(march(16), second_post)]
  expect report_on(april(14), agreed, contracts).promises
    .all(standing => standing.status is :settled)
}

test "an offer beside another sponsor's spot needs no acceptance" {
  contracts = with_second_promise(each("Bolt", "acme"), is_apart: true)
  standings = report_on(april(14), offered_beside_second(), contracts).promises
  expect standings.all(standing => standing.status is :settled)
}

test "an offer beside the sponsor's offer under another promise needs one, unless that's withdrawn" {
  pre = Spot { ..crime("5"), slot: "pre" }
  post = Spot { ..crime("5"), slot: "post" }
  events = usual_start()
    + [offered(march(15), pre, march(25), 300), offered(march(17), post, march(25), 100, "q")]
  both = report_on(march(17), events, with_second_promise()).promises
  expect both.map(standing => standing.spots[1].state) == [:upcoming, :not_accepted]

  alone = report_on(march(17), events + [withdrawn(march(16), pre)], with_second_promise()).promises
  expect alone[1].spots[1].state == :upcoming

  afterward =
    report_on(march(18), events + [withdrawn(march(18), pre)], with_second_promise()).promises
  expect afterward[1].spots[1].state == :not_accepted
}

// What the JSON gives as the paid spot's days without a figure, and the text's line above its
// table.
fn missing_figures(today: Int, history: [Event]) -> (Int?, Text?) {
  report = report_on(today, history)
  (_, after) = json.encode(report).cut_text(`"days_without_figure":`)
  lines = statement.text(report).lines()
  line = lines[lines.size - 3]
  (
    after.map(rest => rest.cut('}').0.to_int() else -1),
    if line.contains("figure") { copy line } else { none },
  )
}

test "a spot says how many of its days have no figure, once it has closed" {
  expect missing_figures(march(14), usual_start()) == (none, none)
  expect missing_figures(march(15), usual_start())
    == (13, "  crime/1/mid has no figure for 13 of its days.")
}

test "a 0 or a recount is a figure, and faulty days are treated alike" {
  figures = [downloads(march(2), crime("1"), 0), recount(march(20), crime("1"), march(3), 50)]
  faults: List<Event> = each([], [faulty(march(4), crime("1")), fixed(march(8), crime("1"))])
  expect missing_figures(march(20), usual_start() + figures + faults)
    == (11, "  crime/1/mid has no figure for 11 of its days.")
}

test "the text leaves out missing figures if nothing is outstanding" {
  expect missing_figures(march(20), usual_start() + [recount(march(20), crime("1"), march(3), 300)])
    == (12, none)
}

test "no figure is missing from before the release, or after the window" {
  late = aired(march(11), crime("1"), 700)
  expect missing_figures(march(15), late + [downloads(march(15), crime("1"), 1)])
    == (3, "  crime/1/mid has no figure for 3 of its days.")
  expect missing_figures(march(15), []) == (none, none)
  expect missing_figures(march(20), [released(march(each(15, 20)), crime("1"))]) == (none, none)

  rest = List.filled_by(3, n => downloads(march(12 + n), crime("1"), 1))
  expect missing_figures(march(15), late + rest) == (none, none)
}
