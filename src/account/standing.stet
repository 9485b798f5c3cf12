// Works out where a promise and each of its spots stand at the end of a day.
part of account

pub fn Account.standing(self, catalog: Catalog, today: Day) -> Standing {
  // Other claims call this, and would otherwise hold only for the calls that return.
  claim never panics
  claim terminates

  // It keeps the rules, and says what the account and the catalog hold.
  claim rules.keeps_terms(result, @sale(), today)
  claim result.balance.refunded == @refunded() and result.balance.waived == @waived()
  claim @measures_each_spot(result.spots, catalog, today)
  claim if result.refund is not none {
    (result.status is :refund_due) == not @is_before_refund_date(today, catalog)
  }

  // Whatever the rules say, none of this harm is done.
  claim harm.credits_only_aired_ads(result, catalog)
  claim harm.refunds_in_time(result, @sale())
  claim harm.is_due_by_latest_deadline(result, @sale(), today)
  claim harm.refunds_at_most_the_price(result, @promise)

  dates = @paid_dates(catalog)
  refund_day = @refund_due_day(dates, catalog)
  var balance = copy @before_delivery
  var spots = List.filled_by(@bookings.size, at => @measure(at, dates.deadline, catalog, today))
  proof minimums_fit_the_promise(self, spots, catalog, today)
  credit_spots(edit balance, edit spots, @paid_count)
  proof minimums_fit_the_promise(self, spots, catalog, today)
  anticipate_spots(edit balance, spots, @paid_count, today)

  values = balance.refund_values(@promise.price)
  refund = Refund { due_on: Date.from_day_number(refund_day), amount: values.outstanding }
  standing = Standing {
    promise: @promise.id,
    contract: @contract,
    sponsor: @sponsor,
    status: status(balance.outstanding, dates.closes, refund_day, today),
    balance,
    already_refunded: values.made,
    refund: if balance.outstanding > 0 { refund } else { none },
    replacements_left: @replacements_left(),
    campaign: if @promise.is_campaign() { campaign_of(spots[..@paid_count]) } else { none },
    spots,
  }

  proof lines_give_the_same_dates(self, standing, catalog, today)
  standing
}

fn campaign_of(paid: [SpotStanding]) -> Campaign {
  proved require paid.sum(line => line.minimum) <= Int.max_value()
  spec closed = paid.filter(line => line.state is :closed)
  claim never panics
  claim result.paid_spots == paid.size and result.closed == closed.size
  claim result.below_minimum == closed.sum(line => rules.lack(line))

  Campaign {
    paid_spots: paid.size,
    closed: paid.count(line => line.state is :closed),
    below_minimum: paid.sum(line => if line.state is :closed {
      max(line.minimum - line.counted, 0)
    } else {
      0
    }),
  }
}

fn status(outstanding: Count, closes: Day, refund_day: Day, today: Day) -> Status {
  if outstanding == 0 { return :settled }
  if today >= refund_day { return :refund_due }
  if today >= closes { :short } else { :counting }
}

// Says how a spot has done, with nothing credited yet.
fn Account.measure(self, at: Size, deadline: Day, catalog: Catalog, today: Day) -> SpotStanding {
  proved require at < @bookings.size and @holds_paid_windows(deadline, catalog)
  claim never panics
  claim @is_measured(result, at, catalog, today)
  claim result.last_day.day_number() + 1 == @close_by_rules(at, deadline, catalog)

  booking = @bookings[at]
  window = @capped_window(at, deadline, catalog)
  state = @spot_state(booking, window, catalog, today)
  counted = if booking.counts() {
    catalog.downloads(booking.spot, window.first, min(window.last, today))
  } else {
    0
  }

  shortfall: Shortfall? = if state is :closed and counted < booking.expected {
    Shortfall {
      opened_on: Date.from_day_number(window.last + 1),
      downloads: booking.expected - counted,
    }
  } else {
    none
  }

  SpotStanding {
    spot: booking.spot,
    state,
    first_day: Date.from_day_number(window.first),
    last_day: Date.from_day_number(window.last),
    expected: booking.expected,
    minimum: booking.minimum,
    counted,
    credited: 0,
    shortfall,
    days_without_figure: if state is :closed {
      Positive.of(
        catalog.days_without_figure(booking.spot.episode_key(), window.first, window.last)
      )
    } else {
      none
    },
  }
}

fn Account.spot_state(
  self,
  booking: Booking,
  window: Window,
  catalog: Catalog,
  today: Day,
) -> SpotState {
  if not booking.counts() { return :not_accepted }
  if today > window.last { return :closed }
  if catalog.is_faulty(booking.spot) { return :faulty }
  if booking.release_day(catalog) is not none { return :running }

  // The deadline may come before it's to air, if it's postponed or a paid episode was early.
  airs_by = booking.air_day()
  if today >= airs_by or airs_by > window.last { :late } else { :upcoming }
}

spec fn Account.measures_each_spot(
  self,
  lines: [SpotStanding],
  catalog: Catalog,
  today: Day,
) -> Bool {
  lines.size == @bookings.size
    and every at, line in lines { @is_measured(line, at, catalog, today) }
}

// All that a line says of its booking, but for its credit and where the deadline ends its window.
// It counts exactly the downloads so far in that window that had the ad read properly.
spec fn Account.is_measured(
  self,
  line: SpotStanding,
  at: Int,
  catalog: Catalog,
  today: Day,
) -> Bool {
  booking = @bookings[at]
  episode = episode_of(booking.spot)
  is_out = catalog.release_day(episode) is not none
  is_faulty = catalog.is_faulty(line.spot)
  first = line.first_day.day_number()
  last = line.last_day.day_number()
  proper = catalog.proper_downloads(line.spot, first, min(last, today))
  rules.is_line_of(line, booking, @start_by_rules(at, catalog))
    and line.counted == (if rules.is_agreed(line) { proper } else { 0 })
    and (line.counted == 0 or (is_out and not catalog.awaits_first_fix(line.spot)))
    and rules.has_right_shortfall(line, today)
    and rules.gives_missing_days(line, catalog.missing_days(episode, first, last))
    and rules.has_right_state(line, rules.air_day(booking), is_out, is_faulty, today)
}
