// How the downloads that a promise's spots counted are credited to it.
import ./balance { Balance, Count }
import ./catalog { Day }
import ./rules
import ./standing { SpotStanding }

// Credits the spots in three rounds, until the promise is met. The first `paid_count` were paid
// for.
pub fn credit_spots(edit balance: Balance, edit spots: [SpotStanding], paid_count: Size) {
  // Each paid spot gets up to its own downloads, before any gets what it counted beyond them.
  for edit line in spots[..paid_count] {
    line.credited = balance.deliver(min(line.counted, line.expected))
  }

  for edit line in spots[..paid_count] {
    line.credited += balance.deliver(max(line.counted - line.expected, 0))
  }

  for edit line in spots[paid_count..] { line.credited = balance.deliver(line.counted) }
}

// Notes what the spots are still expected to bring.
pub fn anticipate_spots(edit balance: Balance, spots: [SpotStanding], today: Day) {
  spec expected = spots.sum(line => rules.still_expected(line, today))
  claim balance.on_its_way == min(old balance.on_its_way + expected, balance.outstanding)
  claim balance.promised == old balance.promised and balance.delivered == old balance.delivered
  claim balance.refunded == old balance.refunded and balance.waived == old balance.waived

  for spot in spots {
    // Today is over, so a spot that's on its last day has nothing more to bring.
    if spot.state.is_on_its_way and spot.last_day.day_number() > today {
      balance.anticipate(max(spot.expected - spot.counted, 0))
    }
  }
}
