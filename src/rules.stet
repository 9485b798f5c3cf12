// What a promise's standing has to say, as README.md gives it. Only claims use these. They call
// none of the code that works a standing out, so one slip can't change both.
import time { Date }
import ./account { Booking }
import ./balance { Balance, Money }
import ./catalog { Day, EpisodeKey, Spot }
import ./contract { Contract, PaidSpot, Promise, Terms }
import ./reports { SponsorTotal }
import ./standing { SpotStanding, Standing }

// A promise, with all that its contract says about it.
pub spec data Sale { contract: Text, sponsor: Text, terms: Terms, promise: Promise }

pub spec fn sale(contract: Contract, promise: Promise) -> Sale {
  Sale { contract: contract.id, sponsor: contract.sponsor, terms: contract.terms, promise }
}

// Each promise of each contract, in order.
pub spec fn sales(contracts: [Contract]) -> [Sale] {
  contracts.flat_map(contract => contract.promises.map(promise => sale(contract, promise)))
}

// All the rules that can be checked from a standing and its contract, without the history.
pub spec fn keeps_terms(standing: Standing, sold: Sale, today: Day) -> Bool {
  opaque
  due = standing.refund?.amount else 0
  paid = paid_lines(standing, sold.promise)
  replacements = replacement_lines(standing, sold.promise)
  is_standing_of(standing, sold)
    and has_right_windows(standing, sold)
    and has_right_credits(standing.balance, paid, replacements)
    and standing.spots.all(line => has_right_shortfall(line, today))
    and has_right_forecast(standing.balance, paid, replacements, today)
    and has_right_replacements_left(standing, sold)
    and has_right_campaign(standing, sold.promise)
    and has_right_status(standing, sold, today)
    and (standing.refund is not none) == (standing.balance.outstanding > 0)
    and if standing.refund is some(refund) {
      is_refund_date(refund.due_on, standing, sold)
    } else {
      true
    }
    and are_refund_values(standing.already_refunded, due, standing.balance, sold.promise.price)
}

pub spec fn is_standing_of(standing: Standing, sold: Sale) -> Bool {
  standing.promise == sold.promise.id
    and standing.contract == sold.contract
    and standing.sponsor == sold.sponsor
    and standing.balance.promised == total(sold.promise)
    and lists_paid_spots(standing.spots, sold.promise)
    and has_separate_episodes(sold.promise)
}

pub spec fn paid_spots(promise: Promise) -> [PaidSpot] {
  claim result.size > 0

  match (promise.spot, promise.airs_by, promise.downloads) {
    (some(spot), some(airs_by), some(downloads)) => [PaidSpot { spot, airs_by, downloads }]
    else => promise.spots else []
  }
}

pub spec fn total(promise: Promise) -> Int { paid_spots(promise).sum(paid => paid.downloads) }

pub spec fn episode_of(spot: Spot) -> EpisodeKey {
  EpisodeKey { show: spot.show, episode: spot.episode }
}

pub spec fn share_episode(one: Spot, other: Spot) -> Bool { episode_of(one) == episode_of(other) }

pub spec fn has_separate_episodes(promise: Promise) -> Bool {
  paid = paid_spots(promise)
  every j, later in paid {
    every i in 0..j { not share_episode(paid[i].spot, later.spot) }
  }
}

pub spec fn paid_bookings(promise: Promise) -> [Booking] {
  paid_spots(promise).map(paid => Booking {
    spot: paid.spot,
    airs_by: paid.airs_by.day_number(),
    expected: paid.downloads,
    minimum: paid.minimum,
  })
}

// The first bookings are the paid spots as they were sold, but for their postponements.
pub spec fn books_paid_spots(bookings: [Booking], promise: Promise) -> Bool {
  bookings.size >= paid_spots(promise).size and every at, paid in paid_bookings(promise) {
    bookings[at] == Booking { ..paid, postponed_to: bookings[at].postponed_to }
  }
}

// The first lines are the paid spots, as they were given.
pub spec fn lists_paid_spots(lines: [SpotStanding], promise: Promise) -> Bool {
  lines.size >= paid_spots(promise).size and every at, paid in paid_spots(promise) {
    lines[at].spot == paid.spot
      and lines[at].expected == paid.downloads
      and lines[at].minimum == paid.minimum
      and is_agreed(lines[at])
  }
}

pub spec fn paid_lines(standing: Standing, promise: Promise) -> [SpotStanding] {
  standing.spots[..min(paid_spots(promise).size, standing.spots.size)]
}

pub spec fn replacement_lines(standing: Standing, promise: Promise) -> [SpotStanding] {
  standing.spots[min(paid_spots(promise).size, standing.spots.size)..]
}

pub spec fn is_paid_spot(spot: Spot, promise: Promise) -> Bool {
  paid_spots(promise).any(paid => paid.spot == spot)
}

pub spec fn is_paid_show(show: Str, promise: Promise) -> Bool {
  paid_spots(promise).any(paid => paid.spot.show == show)
}

pub spec fn has_consent(booking: Booking) -> Bool {
  booking.is_accepted or not booking.needs_acceptance
}

// An offer can be withdrawn until its episode is out, unless it counts and is overdue.
pub spec fn can_withdraw(booking: Booking, promise: Promise, released: Day?, today: Day) -> Bool {
  is_overdue = has_consent(booking) and booking.airs_by < today
  not is_paid_spot(booking.spot, promise) and released is none and not is_overdue
}

// A spot goes by the date that it was postponed to, if that's later than its own `airs_by`.
pub spec fn air_day(booking: Booking) -> Int {
  if booking.postponed_to is some(day) and day > booking.airs_by { day } else { booking.airs_by }
}

// A window starts at the release, or on the day that its spot goes by if that's first. A paid one
// starts in time to have all of its days before the latest deadline. The paid spots come first.
pub spec fn window_start(position: Int, airs_by: Int, released: Day?, sold: Sale) -> Int {
  start = if released is some(day) and day < airs_by { day } else { airs_by }
  last_start = latest_deadline(sold.promise, sold.terms) - sold.terms.window_days
  if position < paid_spots(sold.promise).size and start > last_start { last_start } else { start }
}

// The line is this booking's, and its window starts on that day.
pub spec fn is_line_of(line: SpotStanding, booking: Booking, start: Int) -> Bool {
  line.spot == booking.spot
    and line.expected == booking.expected
    and line.minimum == booking.minimum
    and line.first_day.day_number() == start
    and (line.state is :not_accepted) == not has_consent(booking)
}

pub spec fn is_agreed(line: SpotStanding) -> Bool { line.state is not :not_accepted }

// The greatest of some days, or 0 if there are none.
pub spec fn latest(days: [Int]) -> Int {
  claim every day in days { day <= result }
  claim days.size == 0 or any day in days { day == result }

  last = days.last() else return 0
  if days.size == 1 { last } else { max(latest(days[..days.size - 1]), last) }
}

// The day after the paid window that ends last.
pub spec fn windows_close(paid: [SpotStanding], terms: Terms) -> Int {
  latest(paid.map(line => line.first_day.day_number())) + terms.window_days
}

pub spec fn shortfall_opens(standing: Standing, sold: Sale) -> Int {
  windows_close(paid_lines(standing, sold.promise), sold.terms)
}

spec fn deadline(standing: Standing, sold: Sale) -> Int {
  min(
    shortfall_opens(standing, sold) + sold.terms.make_good_days,
    latest_deadline(sold.promise, sold.terms),
  )
}

// The deadline if no paid episode is early. It takes nothing from the history, so no postponement
// moves it.
pub spec fn latest_deadline(promise: Promise, terms: Terms) -> Int {
  last_airs_by = latest(paid_spots(promise).map(paid => paid.airs_by.day_number()))
  last_airs_by + terms.window_days + terms.make_good_days
}

// A window has `window_days` days, unless the deadline cuts it short, which it does to no paid one.
pub spec fn has_right_windows(standing: Standing, sold: Sale) -> Bool {
  shortfall_opens(standing, sold) <= deadline(standing, sold) and every line in standing.spots {
    line.last_day.day_number() + 1
      == min(line.first_day.day_number() + sold.terms.window_days, deadline(standing, sold))
  }
}

// What's delivered is what the spots were credited. The paid ones get all that they counted that's
// needed, but at most the total less what they lack of their minimums. The replacements then get
// all of theirs that's still needed.
pub spec fn has_right_credits(
  balance: Balance,
  paid: [SpotStanding],
  replacements: [SpotStanding],
) -> Bool {
  room = balance.promised - balance.refunded - balance.waived
  paid_credit = paid.sum(line => line.credited)
  allowed = balance.promised - paid.sum(line => lack(line))
  paid_credit == min(min(paid.sum(line => line.counted), allowed), room)
    and balance.delivered == paid_credit + replacements.sum(line => line.credited)
    and balance.delivered == min(paid_credit + replacements.sum(line => line.counted), room)
    and paid.all(line => line.credited <= line.counted)
    and replacements.all(line => line.credited <= line.counted)
    and credits_paid_in_order(paid)
    and credits_in_order(replacements)
}

pub spec fn lack(line: SpotStanding) -> Int { max(line.minimum - line.counted, 0) }

// Each paid spot is credited up to its own downloads, in order. Only when they all have been is any
// credited with more, again in order.
pub spec fn credits_paid_in_order(paid: [SpotStanding]) -> Bool {
  every at, line in paid {
    (line.credited == 0 or paid[..at].all(earlier => has_its_own(earlier)))
      and (line.credited <= line.expected
        or (paid.all(other => has_its_own(other)) and paid[..at].all(earlier => has_all(earlier))))
  }
}

// A spot gets credit only when all that the earlier ones counted has been credited.
pub spec fn credits_in_order(spots: [SpotStanding]) -> Bool {
  every at, line in spots {
    line.credited == 0 or spots[..at].all(earlier => has_all(earlier))
  }
}

pub spec fn has_its_own(line: SpotStanding) -> Bool {
  line.credited >= min(line.counted, line.expected)
}

pub spec fn has_all(line: SpotStanding) -> Bool { line.credited == line.counted }

// A shortfall opens the day after a window, for what was expected of the spot and didn't come.
pub spec fn has_right_shortfall(line: SpotStanding, today: Day) -> Bool {
  has_closed = is_agreed(line) and today > line.last_day.day_number()
  match line.shortfall {
    none => not has_closed or line.counted >= line.expected
    some(shortfall) => has_closed
      and shortfall.opened_on.day_number() == line.last_day.day_number() + 1
      and shortfall.downloads == line.expected - line.counted > 0
  }
}

// Only a closed spot says how many of its days have no figure, and only if there are any.
pub spec fn gives_missing_days(line: SpotStanding, missing: Int) -> Bool {
  (line.days_without_figure else 0) == if line.state is :closed { missing } else { 0 }
}

// What a spot's state says of it at the end of the day, if it goes by `airs_by`. `is_line_of` says
// which spots aren't accepted.
pub spec fn has_right_state(
  line: SpotStanding,
  airs_by: Int,
  is_out: Bool,
  is_faulty: Bool,
  today: Day,
) -> Bool {
  is_open = today <= line.last_day.day_number()
  can_air_in_time = today < airs_by <= line.last_day.day_number()
  match line.state {
    :not_accepted => true
    :upcoming => not is_out and can_air_in_time
    :late => is_open and not is_out and not can_air_in_time
    :running => is_open and is_out and not is_faulty
    :faulty => is_open and is_faulty
    :closed => not is_open
  }
}

// On its way is how much more would be delivered if each spot brought what it's still expected to.
pub spec fn has_right_forecast(
  balance: Balance,
  paid: [SpotStanding],
  replacements: [SpotStanding],
  today: Day,
) -> Bool {
  room = balance.promised - balance.refunded - balance.waived
  allowed = balance.promised - paid.sum(line => max(line.minimum - hoped(line, today), 0))
  from_paid = min(paid.sum(line => hoped(line, today)), allowed)
  balance.delivered + balance.on_its_way
    == min(from_paid + replacements.sum(line => hoped(line, today)), room)
}

pub spec fn hoped(line: SpotStanding, today: Day) -> Int {
  line.counted + still_expected(line, today)
}

// Today is over, so a spot needs a later day of its window to bring any more.
pub spec fn still_expected(line: SpotStanding, today: Day) -> Int {
  is_coming = line.state is :upcoming | :running and line.last_day.day_number() > today
  if is_coming { max(line.expected - line.counted, 0) } else { 0 }
}

// The replacements that count.
spec fn attempts(standing: Standing, promise: Promise) -> Int {
  replacement_lines(standing, promise).count(line => is_agreed(line))
}

pub spec fn has_right_replacements_left(standing: Standing, sold: Sale) -> Bool {
  limit = sold.terms.max_replacements else return standing.replacements_left is none
  standing.replacements_left is some(left) and left == limit - attempts(standing, sold.promise)
}

// A campaign says how many of its paid spots have closed, and what those lack of their minimums.
pub spec fn has_right_campaign(standing: Standing, promise: Promise) -> Bool {
  campaign = standing.campaign else return promise.spots is none
  closed = paid_lines(standing, promise).filter(line => line.state is :closed)
  promise.spots is some(spots)
    and campaign.paid_spots == spots.size
    and campaign.closed == closed.size
    and campaign.below_minimum == closed.sum(line => lack(line))
}

// The refund is due on the deadline. With no replacements left, it's due once every spot that
// counts has closed.
pub spec fn is_refund_date(date: Date, standing: Standing, sold: Sale) -> Bool {
  day = date.day_number()
  if sold.terms.max_replacements is some(limit) and attempts(standing, sold.promise) >= limit {
    standing.spots.all(line => not is_agreed(line) or line.last_day.day_number() < day)
      and standing.spots.any(line => is_agreed(line) and line.last_day.day_number() + 1 == day)
  } else {
    day == deadline(standing, sold)
  }
}

// The day is before that date, whatever is outstanding, if the spots' windows start on these days.
pub spec fn is_before_refund_date(
  day: Int,
  bookings: [Booking],
  starts: [Int],
  sold: Sale,
) -> Bool {
  opaque
  paid_count = paid_spots(sold.promise).size
  if starts.size != bookings.size or bookings.size < paid_count { return false }

  closes = latest(starts[..paid_count]) + sold.terms.window_days
  tried = bookings[paid_count..].count(booking => has_consent(booking))
  is_open = any at, booking in bookings {
    has_consent(booking) and day < starts[at] + sold.terms.window_days
  }

  day < min(closes + sold.terms.make_good_days, latest_deadline(sold.promise, sold.terms))
    and (is_open or sold.terms.max_replacements is not some(limit) or tried < limit)
}

pub spec fn has_right_status(standing: Standing, sold: Sale, today: Day) -> Bool {
  refund = standing.refund else return standing.status is :settled
  match standing.status {
    :counting => today < shortfall_opens(standing, sold)
    :short => shortfall_opens(standing, sold) <= today < refund.due_on.day_number()
    :refund_due => refund.due_on.day_number() <= today
    :settled => false
  }
}

// The refunds that were made are their share of the price, rounded up to a cent. So are those and
// the one that's due, taken together.
pub spec fn are_refund_values(made: Money, due: Money, balance: Balance, price: Money) -> Bool {
  opaque
  is_share(made.units, price, balance.refunded, balance.promised)
    and is_share(
      made.units + due.units,
      price,
      balance.refunded + balance.outstanding,
      balance.promised,
    )
}

spec fn is_share(cents: Int, price: Money, part: Int, whole: Int) -> Bool {
  (cents - 1) * whole < price.units * part <= cents * whole
}

// No spot is credited in two places.
pub spec fn credits_each_spot_once(standings: [Standing]) -> Bool {
  every p, standing in standings {
    every q, other in standings {
      every i, line in standing.spots {
        every j, other_line in other.spots {
          if line.spot == other_line.spot { p == q and i == j }
        }
      }
    }
  }
}

// Each sponsor that has a promise has one total, which is of its own promises.
pub spec fn are_totals_of(totals: [SponsorTotal], standings: [Standing]) -> Bool {
  opaque
  standings.all(standing => totals.any(total => total.sponsor == standing.sponsor))
    and totals.all(total => is_total_of(total, standings))
    and every j, total in totals {
      every earlier in totals[..j] { earlier.sponsor != total.sponsor }
    }
}

pub spec fn is_total_of(total: SponsorTotal, standings: [Standing]) -> Bool {
  own = standings.filter(standing => standing.sponsor == total.sponsor)
  own.size > 0 and adds_up(total, own)
}

pub spec fn adds_up(total: SponsorTotal, own: [Standing]) -> Bool {
  total.balance.promised == own.sum(standing => standing.balance.promised)
    and total.balance.delivered == own.sum(standing => standing.balance.delivered)
    and total.balance.refunded == own.sum(standing => standing.balance.refunded)
    and total.balance.waived == own.sum(standing => standing.balance.waived)
    and total.balance.outstanding == own.sum(standing => standing.balance.outstanding)
    and total.balance.on_its_way == own.sum(standing => standing.balance.on_its_way)
    and total.refund_due.units == own.sum(standing => cents_due(standing))
    and is_next_refund(total.next_refund_on, own)
}

spec fn cents_due(standing: Standing) -> Int {
  if standing.status is :refund_due and standing.refund is some(refund) {
    refund.amount.units
  } else {
    0
  }
}

// The date of a refund that isn't due yet.
spec fn coming_refund(standing: Standing) -> Date? {
  if standing.status is :refund_due { none } else { standing.refund?.due_on }
}

spec fn is_next_refund(next: Date?, standings: [Standing]) -> Bool {
  date = next else return standings.all(standing => coming_refund(standing) is none)
  standings.any(standing => coming_refund(standing) == date)
    and standings.all(standing => date <= (coming_refund(standing) else date))
}
