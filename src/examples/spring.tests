// The setting that the owner's worked examples share, which is the spring of 2027. Windows are 14
// days, with 30 to make good. A history has just the events that its test gives it.
import ../catalog { Spot }
import ../contract { Contract, PaidSpot, Promise, Terms }
import ../event { Event }
import ../reports { Book, Report }
import ../samples { acme, aired, crime, day, food, promise }
import ../standing { SpotStanding, Standing }

pub fn february(date: Int) -> Int { march(date) - 28 }

pub fn march(date: Int) -> Int { 20_877 + date }

pub fn april(date: Int) -> Int { march(31) + date }

pub fn may(date: Int) -> Int { april(30) + date }

expect "{day(march(1))} {day(april(14))}" == "2027-03-01 2027-04-14"
expect "{day(february(26))} {day(may(3))}" == "2027-02-26 2027-05-03"

// Acme's promise "p", of 1,000 downloads for 50.00, on crime/1/mid by March 1. Its deadline is
// April 14.
pub fn single(limit: Int? = none) -> Contract {
  Contract {
    ..acme(),
    terms: Terms { window_days: 14, make_good_days: 30, max_replacements: limit },
    promises: [Promise { ..promise(), airs_by: day(march(1)) }],
  }
}

// That promise's episode comes out on time with 700 downloads, and so is short by 300.
pub fn usual_start() -> List<Event> { aired(march(1), crime("1"), 700) }

// The promise "p" as a campaign for 150.00. With the three spots below, its deadline is April 28.
pub fn campaign(spots: [PaidSpot] = three_spots(), limit: Int? = none) -> Contract {
  Contract { ..single(limit), promises: [Promise { id: "p", spots: copy spots, price: 150.00 }] }
}

pub fn three_spots() -> List<PaidSpot> {
  [paid(crime("1"), march(1)), paid(crime("2"), march(8)), paid(food("3"), march(15))]
}

pub fn paid(spot: Spot, airs_by: Int) -> PaidSpot {
  PaidSpot { spot, airs_by: day(airs_by), downloads: 1000 }
}

pub fn report_on(today: Int, history: [Event], contracts: [Contract] = [single()]) -> Report {
  reports.report(Book { contracts, history }, day(today))
}

pub fn standing_on(today: Int, history: [Event], contract: Contract = single()) -> Standing {
  report_on(today, history, [contract]).promises[0]
}

// The first and last days that the spot is counted on.
pub fn window(line: SpotStanding) -> (Int, Int) {
  (line.first_day.day_number(), line.last_day.day_number())
}
