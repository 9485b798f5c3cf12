// How the downloads that a promise's spots counted are credited to it. In each list of spots, the
// first `paid_count` were paid for, and the rest are replacements.
import ./balance { Balance, Count }
import ./catalog { Day }
import ./rules
import ./standing { SpotStanding }

// Credits the spots in three rounds, until the promise is met.
pub fn credit_spots(edit balance: Balance, edit spots: [SpotStanding], paid_count: Size) {
  proved require paid_count <= spots.size and balance.delivered == 0 and balance.on_its_way == 0
  proved require spots[..paid_count].sum(line => line.minimum) <= balance.promised
  claim never panics
  claim rules.has_right_credits(balance, spots[..paid_count], spots[paid_count..])
  claim balance.promised == old balance.promised and balance.on_its_way == 0
  claim balance.refunded == old balance.refunded and balance.waived == old balance.waived
  claim differ_only_in_credit(spots, old spots)

  prove spots[..paid_count].sum(line => rules.lack(line))
    <= spots[..paid_count].sum(line => line.minimum)
  from_paid =
    balance.deliver(paid_worth(spots[..paid_count], balance.promised, line => line.counted))
  credit_paid(edit spots[..paid_count], from_paid)
  credit_replacements(edit balance, edit spots[paid_count..])
}

// Shares these downloads among the paid spots. Each gets up to its own `expected`, before any gets
// what it counted beyond that.
fn credit_paid(edit paid: [SpotStanding], downloads: Count) {
  proved require downloads <= paid.sum(line => line.counted)
  claim differ_only_in_credit(paid, old paid)
  claim paid.sum(line => line.credited) == downloads
  claim paid.all(line => line.credited <= line.counted)
  claim rules.credits_paid_in_order(paid)

  var left = downloads
  for at in 0..paid.size {
    invariant differ_only_in_credit(paid, old paid)
    invariant paid.sum(line => line.counted) == (old paid).sum(line => line.counted)
    invariant left >= 0 and left + paid[..at].sum(line => line.credited) == downloads
    invariant paid[..at].all(line => line.credited <= min(line.counted, line.expected))
    invariant left == 0 or paid[..at].all(line => rules.has_its_own(line))
    invariant rules.credits_paid_in_order(paid[..at])

    paid[at].credited = min(min(paid[at].counted, paid[at].expected), left)
    left -= paid[at].credited
  }

  for at in 0..paid.size {
    invariant differ_only_in_credit(paid, old paid)
    invariant paid.sum(line => line.counted) == (old paid).sum(line => line.counted)
    invariant left >= 0 and left + paid.sum(line => line.credited) == downloads
    invariant paid.all(line => line.credited <= line.counted)
    invariant left == 0 or paid.all(line => rules.has_its_own(line))
    invariant left == 0 or paid[..at].all(line => rules.has_all(line))
    invariant rules.credits_paid_in_order(paid)

    extra = min(paid[at].counted - paid[at].credited, left)
    paid[at].credited += extra
    left -= extra
  }
}

fn credit_replacements(edit balance: Balance, edit replacements: [SpotStanding]) {
  claim differ_only_in_credit(replacements, old replacements)
  claim balance.promised == old balance.promised and balance.on_its_way <= old balance.on_its_way
  claim balance.refunded == old balance.refunded and balance.waived == old balance.waived
  claim balance.delivered == old balance.delivered + replacements.sum(line => line.credited)
  claim replacements.sum(line => line.credited)
    == min(replacements.sum(line => line.counted), old balance.outstanding)
  claim replacements.all(line => line.credited <= line.counted)
  claim rules.credits_in_order(replacements)

  for at, edit line in replacements {
    invariant balance.delivered
      == old balance.delivered + replacements[..at].sum(done => done.credited)
    invariant replacements[..at].sum(done => done.credited)
      == min(replacements[..at].sum(done => done.counted), old balance.outstanding)
    invariant replacements[..at].all(done => done.credited <= done.counted)
    invariant rules.credits_in_order(replacements[..at])

    line.credited = balance.deliver(line.counted)
  }
}

pub spec fn differ_only_in_credit(after: [SpotStanding], before: [SpotStanding]) -> Bool {
  after.size == before.size and every at, line in after {
    line == SpotStanding { ..before[at], credited: line.credited }
  }
}

// Notes how much more would be delivered if the spots brought what they're still expected to.
pub fn anticipate_spots(
  edit balance: Balance,
  spots: [SpotStanding],
  paid_count: Size,
  today: Day,
) {
  proved require paid_count <= spots.size and balance.on_its_way == 0
  proved require rules.has_right_credits(balance, spots[..paid_count], spots[paid_count..])
  proved require spots[..paid_count].sum(line => line.minimum) <= balance.promised
  claim never panics
  claim rules.has_right_forecast(balance, spots[..paid_count], spots[paid_count..], today)
  claim balance.promised == old balance.promised and balance.delivered == old balance.delivered
  claim balance.refunded == old balance.refunded and balance.waived == old balance.waived

  paid = spots[..paid_count]
  prove paid.sum(line => max(line.minimum - rules.hoped(line, today), 0))
    <= paid.sum(line => rules.lack(line))
  prove paid.sum(line => rules.lack(line)) <= paid.sum(line => line.minimum)
  prove paid.sum(line => rules.hoped(line, today)) >= paid.sum(line => line.counted)
  so_far = paid_worth(paid, balance.promised, line => line.counted)
  hoped = paid_worth(paid, balance.promised, line => line.counted + still_to_bring(line, today))
  prove so_far
    == min(paid.sum(line => line.counted), balance.promised - paid.sum(line => rules.lack(line)))
  prove hoped == min(
    paid.sum(line => rules.hoped(line, today)),
    balance.promised - paid.sum(line => max(line.minimum - rules.hoped(line, today), 0)),
  )

  balance.anticipate(hoped - so_far)
  replacements = spots[paid_count..]
  for at, line in replacements {
    invariant balance.on_its_way == min(
      hoped - so_far + replacements[..at].sum(done => rules.still_expected(done, today)),
      balance.outstanding,
    )

    balance.anticipate(still_to_bring(line, today))
  }

  prove replacements.sum(line => rules.hoped(line, today))
    == replacements.sum(line => line.counted)
      + replacements.sum(line => rules.still_expected(line, today))
}

// The most that the paid spots can be credited with between them, if each has `brought` that many.
// What one lacks of its minimum is held back, so that a hit can't excuse an ad that never ran.
fn paid_worth(paid: [SpotStanding], promised: Count, brought: fn(SpotStanding) -> Count) -> Count {
  // Each episode's downloads fit in an Int, but several together may not.
  in_all = paid.sum(line => i128(brought(line)))
  lack = paid.sum(line => i128(max(line.minimum - brought(line), 0)))
  Int(min(in_all, promised - lack))
}

fn still_to_bring(line: SpotStanding, today: Day) -> Count {
  claim result == rules.still_expected(line, today)

  // Today is over, so a spot that's on its last day has nothing more to bring.
  is_coming = line.state.is_on_its_way and line.last_day.day_number() > today
  if is_coming { max(line.expected - line.counted, 0) } else { 0 }
}
