import ./event { Recount }
import ./samples { acme, crime, day, downloads, promise, released }

// The sample promise, once its episode has had 700 of the 1,000 downloads.
fn short_by_300(contracts: [Contract] = [acme()]) -> Ledger {
  var ledger = Ledger.new(contracts)
  ledger.record(released(10, crime("1")))
  ledger.record(downloads(10, crime("1"), 700))
  ledger
}

fn Ledger.on(self, today: Int) -> Standing { @standings(day(today))[0] }

fn recount(on: Int, of: Int, count: Int) -> Event {
  :recount(Recount { date: day(on), show: "crime", episode: "1", day: day(of), count })
}

// A second sponsor's contract, for the promise "q".
fn bolt(spot: Spot) -> Contract {
  Contract {
    ..acme(),
    id: "d",
    sponsor: "Bolt",
    promises: [Promise { ..promise(), id: "q", spot }],
  }
}

test "two spots in an episode both get its downloads" {
  ledger = short_by_300([acme(), bolt(Spot { ..crime("1"), slot: "pre" })])
  expect ledger.standings(day(15)).map(standing => standing.balance.delivered) == [700, 700]
}

test "a spot can't be sold twice, and two promises can't share an id" {
  expect Ledger.new([acme(), bolt(crime("1"))]) fails Refusal {
    subject: :promise("q"),
    problem: :spot_taken,
  }

  expect Ledger.new([acme(), acme()]) fails Refusal { problem: :duplicate_promise, .. }
}

test "a recount can settle a promise after its window, and open it again" {
  var ledger = short_by_300()
  ledger.record(recount(20, 11, 300))
  expect ledger.on(20).status == :settled
  ledger.record(recount(21, 10, 650))
  expect ledger.on(21).status == :short and ledger.on(21).balance.outstanding == 50
  expect ledger.record(recount(21, 22, 1)) fails :future_day
}

test "a ledger doesn't go back in time" {
  var ledger = short_by_300()
  expect ledger.record(released(9, crime("2"))) fails :out_of_order
  expect ledger.standings(day(9)) fails :out_of_order
}
