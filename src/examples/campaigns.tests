// How a campaign's paid spots cover one another, and what their minimums hold back.
import ../catalog { Spot }
import ../contract { Contract, PaidSpot, Promise }
import ../event { Event }
import ../problem { Refusal }
import ../samples {
  accepted, acme, aired, crime, day, food, offered, promise, recount, refunded, waived, withdrawn,
}
import ../standing { Campaign, Refund, Standing }
import ../statement
import ./spring { april, campaign, march, may, paid, report_on, standing_on, three_spots }

fn all_aired(first: Int, second: Int, third: Int, third_on: Int = march(15)) -> List<Event> {
  aired(march(1), crime("1"), first)
    + aired(march(8), crime("2"), second)
    + aired(third_on, food("3"), third)
}

// The three spots are short by 300 between them.
fn uneven_episodes() -> List<Event> { all_aired(700, 1100, 900) }

fn credits(standing: Standing) -> List<Int> { standing.spots.map(line => line.credited) }

test "a strong episode covers the weak ones, until a recount cuts it" {
  history = all_aired(1300, 800, 950) + [recount(may(3), crime("1"), march(1), 1100)]
  settled = standing_on(april(28), history, campaign())
  expect settled.status == :settled and credits(settled) == [1250, 800, 950]
  expect settled.spots.map(line => line.shortfall?.downloads else 0) == [0, 200, 50]

  reopened = standing_on(may(3), history, campaign())
  expect reopened.status == :refund_due and reopened.balance.outstanding == 150
  expect reopened.refund == Refund { due_on: day(april(28)), amount: 7.50 }
}

test "what paid spots counted beyond their own is credited as listed, and before replacements" {
  replacement = [offered(march(2), crime("9"), march(3), 100)] + aired(march(3), crime("9"), 900)
  expect credits(standing_on(april(28), all_aired(1200, 500, 1400) + replacement, campaign()))
    == [1200, 500, 1300, 0]
  expect credits(standing_on(april(28), all_aired(1200, 500, 1100) + replacement, campaign()))
    == [1200, 500, 1100, 200]
}

test "a campaign is counting until its last paid window has ended" {
  expect standing_on(march(each(22, 28)), uneven_episodes(), campaign()).status == :counting
  expect standing_on(each(march(29), april(27)), uneven_episodes(), campaign()).status == :short
  standing = standing_on(april(28), uneven_episodes(), campaign())
  expect standing.status == :refund_due and standing.balance.promised == 3000
  expect standing.refund == Refund { due_on: day(april(28)), amount: 15.00 }
}

test "an early release can leave another paid window as the last to end" {
  history = all_aired(700, 1100, 900, third_on: march(5))
  expect standing_on(march(21), history, campaign()).status == :counting
  standing = standing_on(march(22), history, campaign())
  expect standing.status == :short and standing.refund?.due_on == day(april(21))
}

test "the paid spots are reported as they were given, and their order moves no date" {
  standing = standing_on(march(28), uneven_episodes(), campaign(three_spots().reversed()))
  expect standing.spots.map(line => line.spot) == [food("3"), crime("2"), crime("1")]
  expect standing.status == :counting and standing.refund?.due_on == day(april(28))
}

test "with no replacements left, the refund still waits for the paid spots" {
  history = uneven_episodes()
    + [offered(march(2), crime("9"), march(3), 100)]
    + aired(march(3), crime("9"), 100)
  running = standing_on(march(17), history, campaign(limit: 1))
  expect running.spots[3].state == :closed and running.replacements_left == 0
  expect running.status == :counting

  ended = standing_on(march(29), history, campaign(limit: 1))
  expect ended.status == :refund_due
  expect ended.refund == Refund { due_on: day(march(29)), amount: 10.00 }
}

test "a replacement needs an acceptance off the paid shows, or in one of the campaign's episodes" {
  spots = [food("5"), Spot { ..crime("1"), show: "news" }, Spot { ..food("3"), slot: "pre" }]
  history = uneven_episodes() + spots.map(spot => offered(march(10), spot, march(15), 100))
  expect standing_on(march(10), history, campaign()).spots[3..].map(line => line.state)
    == [:upcoming, :not_accepted, :not_accepted]
}

fn with_minimums() -> Contract {
  campaign(three_spots().map(paid => PaidSpot { ..paid, minimum: 600 }))
}

// The first episode is a hit, and the second is never released.
fn hit_and_miss() -> List<Event> {
  aired(march(1), crime("1"), 2500) + aired(march(15), food("3"), 1000)
}

test "a hit doesn't cover what another spot lacks of its minimum" {
  held = standing_on(april(28), hit_and_miss(), with_minimums())
  expect credits(held) == [1400, 0, 1000] and held.balance.outstanding == 600
  expect held.status == :refund_due and held.refund?.amount == 30.00

  covered = standing_on(april(28), hit_and_miss(), campaign())
  expect covered.status == :settled and credits(covered) == [2000, 0, 1000]
}

test "what a minimum would hold back isn't on its way" {
  standing = standing_on(march(9), hit_and_miss(), with_minimums())
  expect standing.spots.map(line => line.state) == [:running, :late, :upcoming]
  expect standing.balance.delivered == 1800 and standing.balance.outstanding == 1200
  expect standing.balance.on_its_way == 600
}

test "replacements, refunds and waivers cover what a spot lacks of its minimum" {
  history = hit_and_miss()
    + [offered(march(29), crime("6"), april(5), 600)]
    + aired(april(5), crime("6"), 450)
  standing = standing_on(april(28), history, with_minimums())
  expect credits(standing) == [1400, 0, 1000, 450] and standing.balance.outstanding == 150
  expect standing.status == :refund_due and standing.refund?.amount == 7.50

  write_off = each(waived(april(28), 150), refunded(april(28), 150))
  settled = standing_on(april(28), history + [write_off], with_minimums())
  expect settled.status == :settled and credits(settled) == credits(standing)
  expect settled.campaign == Campaign { paid_spots: 3, closed: 3, below_minimum: 600 }
  expect standing_on(april(28), history + [waived(april(28), 151)], with_minimums()) fails Refusal {
    problem: :not_outstanding,
    ..,
  }
}

test "a waiver goes toward a minimum, even if it was meant for another spot's shortfall" {
  var spots = three_spots()
  spots[1].minimum = 600
  history = aired(march(1), crime("1"), 400) + aired(march(15), food("3"), 2600)
  held = standing_on(april(28), history, campaign(spots))
  expect credits(held) == [400, 0, 2000]
  expect held.status == :refund_due and held.refund?.amount == 30.00

  settled = standing_on(april(28), history + [waived(march(15), 600)], campaign(spots))
  expect credits(settled) == [400, 0, 2000] and settled.status == :settled
}

// The lines of text under the campaign's heading.
fn summary_on(today: Int, history: [Event], contract: Contract = campaign()) -> List<Text> {
  text = statement.text(report_on(today, history, [contract]))
  text.lines()[6..9].map(line => copy line.trim())
}

test "the text says how many of a campaign's paid spots have closed" {
  expect summary_on(march(22), uneven_episodes()) == [
    "3,000 promised = 2,700 delivered + 0 refunded + 0 waived + 300 outstanding",
    "Campaign: 2 of 3 paid spots closed.",
    "100 on its way, 200 still to arrange.",
  ]

  expect summary_on(march(9), hit_and_miss(), with_minimums())[1..]
    == ["Campaign: 0 of 3 paid spots closed.", "600 on its way, 600 still to arrange."]
}

test "the text says what the closed spots lack of their minimums" {
  expect summary_on(april(28), hit_and_miss(), with_minimums())[1]
    == "Campaign: 3 of 3 paid spots closed. They lack 600 of their minimums."
  expect summary_on(march(22), [refunded(march(22), 1200)], with_minimums())[1..] == [
    "Campaign: 2 of 3 paid spots closed. They lack 1,200 of their minimums.",
    "60.00 has been refunded.",
  ]
}

test "a list of one spot is a campaign" {
  expect standing_on(march(1), [], campaign(three_spots()[..1])).campaign
    == Campaign { paid_spots: 1, closed: 0, below_minimum: 0 }
}

test "paid spots that count more between them than an Int holds settle the campaign" {
  most = Int.max_value()
  standing = standing_on(march(16), all_aired(most, most, most), with_minimums())
  expect standing.status == :settled and credits(standing) == [1000, 1000, 1000]
}

test "a paid spot can't be withdrawn or accepted" {
  answer = each(withdrawn(march(10), food("3")), accepted(march(10), food("3")))
  expect standing_on(march(10), uneven_episodes() + [answer], campaign()) fails Refusal {
    subject: :event(6),
    problem: :not_offered,
  }
}

test "two of a campaign's paid spots can't be in one episode" {
  spot = Spot { ..crime(each("1", "2")), slot: each("mid", "pre") }
  expect standing_on(
    march(1),
    [],
    campaign(three_spots() + [paid(spot, march(22))]),
  ) fails Refusal { subject: :paid_spot("p", 3), problem: :same_episode }
}

test "a campaign and another promise can't have the same spot" {
  other = Contract { ..acme(), promises: [Promise { ..promise(), id: "q", spot: food("3") }] }
  expect report_on(0, [], [other, campaign()]) fails Refusal {
    subject: :paid_spot("p", 2),
    problem: :spot_taken,
  }

  expect report_on(0, [], [campaign(), other]) fails Refusal {
    subject: :promise("q"),
    problem: :spot_taken,
  }
}

test "a campaign is refused if its total is too large, or any of its spots too late" {
  var huge = three_spots(), late = three_spots()
  huge[1].downloads = Int.max_value()
  late[1].airs_by = day(2_932_896 - 43)
  expect standing_on(0, [], campaign(huge)) fails Refusal { problem: :too_large, .. }
  expect standing_on(0, [], campaign(late)) fails Refusal { problem: :too_far, .. }
}
