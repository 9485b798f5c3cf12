// How the downloads that a promise's spots counted are credited to it. In each list of spots, the
// first `paid_count` were paid for, and the rest are replacements.
import ./balance { Balance, Count }
import ./catalog { Day }
import ./rules
import ./standing { SpotStanding }

// Credits the spots in three rounds, until the promise is met.
pub fn credit_spots(edit balance: Balance, edit spots: [SpotStanding], paid_count: Size) {
  var left = paid_worth(spots[..paid_count], balance.promised, line => line.counted)

  // Each paid spot gets up to its own downloads, before any gets what it counted beyond them.
  for edit line in spots[..paid_count] {
    line.credited = balance.deliver(min(min(line.counted, line.expected), left))
    left -= line.credited
  }

  for edit line in spots[..paid_count] {
    extra = balance.deliver(min(line.counted - line.credited, left))
    line.credited += extra
    left -= extra
  }

  for edit line in spots[paid_count..] { line.credited = balance.deliver(line.counted) }
}

// Notes how much more would be delivered if the spots brought what they're still expected to.
pub fn anticipate_spots(
  edit balance: Balance,
  spots: [SpotStanding],
  paid_count: Size,
  today: Day,
) {
  paid = spots[..paid_count]
  so_far = paid_worth(paid, balance.promised, line => line.counted)
  hoped = paid_worth(paid, balance.promised, line => line.counted + still_to_bring(line, today))
  balance.anticipate(hoped - so_far)
  for line in spots[paid_count..] { balance.anticipate(still_to_bring(line, today)) }
}

// The most that the paid spots can be credited with between them, if each has `brought` that many.
// What one lacks of its minimum is held back, so that a hit can't excuse an ad that never ran.
fn paid_worth(paid: [SpotStanding], promised: Count, brought: fn(SpotStanding) -> Count) -> Count {
  lack = paid.sum(line => max(line.minimum - brought(line), 0))

  // Each episode's downloads fit in an Int, but several together may not.
  Int(min(paid.sum(line => i128(brought(line))), promised - lack))
}

fn still_to_bring(line: SpotStanding, today: Day) -> Count {
  // Today is over, so a spot that's on its last day has nothing more to bring.
  is_coming = line.state.is_on_its_way and line.last_day.day_number() > today
  if is_coming { max(line.expected - line.counted, 0) } else { 0 }
}
