import ./contract { Terms }
import ./samples {
  accepted, acme, aired, crime, day, downloads, faulty, fixed, food, offered, postponed, promise,
  recount, refunded, released, waived, withdrawn,
}

// The sample promise, once its episode has had 700 of the 1,000 downloads.
fn ledger_with_700(contracts: [Contract] = [acme()]) -> Ledger {
  var ledger = Ledger.new(contracts)
  ledger.air(10, crime("1"), 700)
  ledger
}

fn Ledger.on(self, today: Int) -> Standing { @standings(day(today))[0] }

fn Ledger.air(edit self, on: Int, spot: Spot, count: Int) {
  for event in aired(on, spot, count) { @record(event) }
}

// A second sponsor's contract, for the promise "q".
fn bolt(spot: Spot) -> Contract {
  Contract {
    ..acme(),
    id: "d",
    sponsor: "Bolt",
    promises: [Promise { ..promise(), id: "q", spot }],
  }
}

fn acme_allowing(max_replacements: Int) -> Contract {
  Contract { ..acme(), terms: Terms { ..acme().terms, max_replacements } }
}

test "two spots in an episode both get its downloads" {
  ledger = ledger_with_700([acme(), bolt(Spot { ..crime("1"), slot: "pre" })])
  expect ledger.standings(day(15)).map(standing => standing.balance.delivered) == [700, 700]
}

test "a spot can't be sold twice, and two promises can't share an id" {
  expect Ledger.new([acme(), bolt(crime("1"))]) fails Refusal {
    subject: :promise("q"),
    problem: :spot_taken,
  }

  expect Ledger.new([acme(), acme()]) fails Refusal { problem: :duplicate_promise, .. }
}

test "a recount can settle a promise after its window, and open it again" {
  var ledger = ledger_with_700()
  ledger.record(recount(20, crime("1"), 11, 300))
  expect ledger.on(20).status == :settled
  ledger.record(recount(21, crime("1"), 10, 650))
  expect ledger.on(21).status == :short and ledger.on(21).balance.outstanding == 50
  expect ledger.record(recount(21, crime("1"), 22, 1)) fails :future_day
}

test "a ledger doesn't go back in time" {
  var ledger = ledger_with_700()
  expect ledger.record(released(9, crime("2"))) fails :out_of_order
  expect ledger.standings(day(9)) fails :out_of_order
}

test "a shortfall is followed through a replacement that falls short itself" {
  var ledger = ledger_with_700()
  ledger.record(offered(16, crime("2"), 17, 300))
  expect ledger.on(16).balance.on_its_way == 300
  ledger.air(17, crime("2"), 180)
  expect ledger.on(20).balance.on_its_way == 120
  expect ledger.on(each(21, 22)).balance.on_its_way == 0
  expect ledger.on(22).spots.map(spot => spot.shortfall?.downloads else 0) == [300, 120]
  expect ledger.on(22).refund?.due_on == day(35)

  ledger.record(offered(23, crime("3"), 24, 120))
  ledger.air(24, crime("3"), 500)
  expect ledger.on(24).status == :settled
  expect ledger.on(24).spots.map(spot => spot.credited) == [700, 180, 120]
}

test "a replacement on another show counts only once it's accepted" {
  var ledger = ledger_with_700()
  ledger.record(offered(16, food("1"), 17, 300))
  ledger.air(17, food("1"), 100)
  expect ledger.on(17).spots[1].state == :not_accepted
  expect ledger.on(17).balance.delivered == 700 and ledger.on(17).balance.on_its_way == 0
  ledger.record(accepted(18, food("1")))
  expect ledger.on(18).balance.delivered == 800 and ledger.on(18).balance.on_its_way == 200
}

test "whether a second slot needs an acceptance is decided when it's offered" {
  post = Spot { ..crime("2"), slot: "post" }
  var ledger = ledger_with_700()
  ledger.record(offered(16, crime("2"), 17, 300))
  ledger.record(offered(16, post, 17, 300))
  ledger.record(withdrawn(16, crime("2")))
  expect ledger.on(16).spots.map(line => line.state) == [:closed, :not_accepted]

  // An offer that's waiting for its acceptance is a spot in the episode too.
  ledger.record(offered(16, crime("2"), 17, 300))
  expect ledger.on(16).spots[2].state == :not_accepted

  ledger.record(withdrawn(16, crime("2")))
  ledger.record(withdrawn(16, post))
  ledger.record(offered(16, post, 17, 300))
  expect ledger.on(16).spots.map(line => line.state) == [:closed, :upcoming]
}

test "a spot of another sponsor, or in another show's episode of that name, isn't a first slot" {
  var ledger = ledger_with_700([acme(), bolt(Spot { ..crime("2"), slot: "pre" })])
  ledger.record(offered(16, food("2"), 17, 300))
  ledger.record(offered(16, crime("2"), 17, 300))
  expect ledger.on(16).spots[2].state == :upcoming
}

test "one spot can't make two promises good, or be accepted for the wrong one" {
  var ledger = ledger_with_700([acme(), bolt(crime("9"))])
  ledger.record(offered(16, food("1"), 17, 300))
  expect ledger.record(offered(16, food("1"), 17, 300, to: each("p", "q"))) fails :spot_taken
  expect ledger.record(offered(16, crime("9"), 17, 300)) fails :spot_taken
  expect ledger.record(accepted(16, food("1"), to: "q")) fails :not_offered
  expect ledger.record(accepted(16, crime("1"))) fails :not_offered
  expect ledger.record(accepted(16, food("1"), to: "z")) fails :unknown_promise
}

test "a replacement stops counting at the deadline" {
  var ledger = ledger_with_700()
  ledger.record(offered(30, crime("2"), 34, 300))
  ledger.air(34, crime("2"), 100)
  ledger.record(downloads(35, crime("2"), 200))
  expect ledger.on(35).status == :refund_due and ledger.on(35).refund?.amount == 10.00
}

test "an offer has to air in the future, and before the deadline" {
  var ledger = ledger_with_700()
  ledger.air(11, crime("2"), 900)
  expect ledger.record(offered(16, crime("2"), 17, 300)) fails :already_released
  expect ledger.record(offered(16, crime("3"), 15, 300)) fails :air_date_passed
  expect ledger.record(offered(16, crime("3"), 35, 300)) fails :airs_too_late
}

test "a replacement that an early paid episode leaves no time for isn't on its way" {
  var ledger = Ledger.new([acme()])
  ledger.record(offered(0, crime("2"), 34, 300))
  ledger.air(1, crime("1"), 700)
  expect ledger.on(6).spots[1].state == :late and ledger.on(6).balance.on_its_way == 0
}

test "a last replacement that's left no time may still air early, so the refund waits for it" {
  var ledger = Ledger.new([acme_allowing(1)])
  ledger.record(offered(0, crime("2"), 34, 300))
  ledger.air(1, crime("1"), 700)
  expect ledger.on(6).status == :short and ledger.on(6).refund?.due_on == day(26)
  ledger.air(7, crime("2"), 100)
  expect ledger.on(7).balance.delivered == 800 and ledger.on(7).refund?.due_on == day(12)
}

test "the refund is due once the last allowed replacement falls short" {
  var ledger = ledger_with_700([acme_allowing(1)])
  expect ledger.on(15).refund?.due_on == day(35)
  ledger.record(offered(16, crime("2"), 17, 300))
  ledger.air(17, crime("2"), 100)
  expect ledger.on(21).status == :short and ledger.on(22).status == :refund_due
  expect ledger.record(offered(22, crime("3"), 23, 200)) fails :no_attempts_left
}

test "with no replacements allowed, the refund is due when the shortfall opens" {
  expect ledger_with_700([acme_allowing(0)]).on(14).refund?.due_on == day(15)
}

test "an offer on another show uses an attempt when it's accepted" {
  var ledger = ledger_with_700([acme_allowing(1)])
  ledger.record(offered(16, food("1"), 17, 300))
  ledger.record(offered(16, food("2"), 25, 300))
  ledger.record(accepted(16, food("1")))
  expect ledger.record(accepted(16, food("2"))) fails :no_attempts_left
  expect ledger.on(16).refund?.due_on == day(22)
}

test "a withdrawn spot can go to another promise, without the first one's acceptance" {
  var ledger = ledger_with_700([acme(), bolt(crime("9"))])
  ledger.record(offered(16, food("1"), 17, 300))
  ledger.record(accepted(16, food("1")))
  ledger.record(withdrawn(16, food("1")))
  ledger.record(offered(16, food("1"), 17, 300, to: "q"))
  ledger.air(17, food("1"), 200)
  expect ledger.standings(day(17)).map(standing => standing.balance.delivered) == [700, 0]
  expect ledger.on(17).spots.size == 1
}

test "a spot that's paid for or out, or that counts and is overdue, can't be withdrawn" {
  var ledger = ledger_with_700()
  ledger.record(offered(16, crime("2"), 17, 300))
  ledger.record(offered(16, crime("3"), 17, 300))
  ledger.air(17, crime("2"), 100)
  expect ledger.record(withdrawn(17, crime("1"))) fails :not_offered
  expect ledger.record(withdrawn(17, crime("2"))) fails :already_released
  expect ledger.record(withdrawn(18, crime("3"))) fails :air_date_passed
}

test "an unanswered offer can go to another promise until its episode is out" {
  spot = each(food("2"), Spot { ..crime("2"), slot: "post" })
  var ledger = ledger_with_700([acme(), bolt(crime("9"))])
  ledger.record(offered(16, crime("2"), 17, 300))
  ledger.record(offered(16, spot, 17, 300))
  ledger.record(withdrawn(30, spot))
  ledger.record(offered(30, spot, 31, 300, to: "q"))
  expect ledger.standings(day(30)).map(standing => standing.spots.size) == [2, 2]

  ledger.record(released(32, spot))
  expect ledger.record(withdrawn(32, spot, to: "q")) fails :already_released
}

test "an episode can be postponed until it's out, and keeps its latest date" {
  var ledger = ledger_with_700()
  expect ledger.record(postponed(10, crime("1"), 20)) fails :already_released
  for airs_by in [20, 15] { ledger.record(postponed(10, food("1"), airs_by)) }
  ledger.record(offered(10, food("1"), 11, 300))
  ledger.record(released(17, food("1")))
  expect ledger.on(17).spots.map(line => line.first_day) == [day(10), day(15)]
}

test "a faulty reading counts for nothing until the day that it's fixed" {
  var ledger = ledger_with_700()
  ledger.record(faulty(11, crime("1")))
  ledger.record(downloads(11, crime("1"), 50))
  expect ledger.on(11).spots[0].state == :faulty
  expect ledger.on(11).balance.delivered == 0 and ledger.on(11).balance.on_its_way == 0
  ledger.record(downloads(12, crime("1"), 40))
  ledger.record(fixed(12, crime("1")))
  expect ledger.on(12).balance.delivered == 40 and ledger.on(12).balance.on_its_way == 960
  ledger.record(downloads(13, crime("1"), 5))
  ledger.record(faulty(13, crime("1")))
  expect ledger.on(13).balance.delivered == 40
}

test "a fault that's found late reopens a promise, and spares the episode's other spots" {
  var ledger = ledger_with_700([acme(), bolt(Spot { ..crime("1"), slot: "pre" })])
  ledger.record(downloads(11, crime("1"), 300))
  ledger.record(faulty(40, crime("1")))
  expect ledger.standings(day(40)).map(standing => standing.status) == [:refund_due, :settled]
}

test "a fault needs a booked spot that's out, and a fix needs a fault" {
  var ledger = ledger_with_700([acme(), bolt(crime("9"))])
  expect ledger.record(faulty(11, Spot { ..crime("1"), slot: "mdi" })) fails :not_booked
  expect ledger.record(faulty(11, crime("9"))) fails :not_released
  expect ledger.record(fixed(11, crime("1"))) fails :not_faulty
}

test "refunds and waivers settle what's outstanding, and no more" {
  var ledger = ledger_with_700()
  ledger.record(waived(20, 100))
  expect ledger.on(35).refund?.amount == 10.00
  expect ledger.record(each(refunded(35, 201), waived(35, 201))) fails :not_outstanding
  ledger.record(refunded(35, 200))
  standing = ledger.on(35)
  expect standing.status == :settled and standing.already_refunded == 10.00
  expect standing.balance.refunded == 200 and standing.balance.waived == 100
}

test "a refund is no repeat of another promise's, or of one that was refused" {
  var ledger = ledger_with_700([acme(), bolt(crime("9"))])
  expect ledger.record(refunded(20, 400)) fails :not_outstanding
  ledger.record(recount(20, crime("1"), 10, 100))
  for id in ["p", "q"] { ledger.record(refunded(20, 400, to: id)) }
  expect ledger.record(refunded(20, 400, to: each("p", "q"))) fails :listed_twice
  expect ledger.standings(day(20)).map(standing => standing.balance.refunded) == [400, 400]
}

test "downloads that turn up after a refund don't undo it" {
  var ledger = ledger_with_700()
  ledger.record(refunded(20, 250))
  ledger.record(recount(21, crime("1"), 11, 300))
  balance = ledger.on(21).balance
  expect balance.delivered == 750 and balance.refunded == 250 and balance.outstanding == 0
}
