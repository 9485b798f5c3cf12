// Where a promise and each of its spots stand at the end of a day.
part of account

// Where the promise stands at the end of the day.
pub fn Account.standing(self, catalog: Catalog, today: Day) -> Standing {
  spec paid = result.spots[..@paid_count]
  spec replacements = result.spots[@paid_count..]
  spec latest_deadline = rules.latest_deadline(@promise, @terms)

  // Other claims call this, and would hold only for the calls that return.
  claim never panics
  claim terminates

  claim rules.is_standing_of(result, @sale())
  claim result.balance.refunded == @before_delivery.refunded
  claim result.balance.waived == @before_delivery.waived

  claim result.spots.size == @bookings.size
  claim rules.has_right_credits(result.balance, paid, replacements)
  claim every at, booking in @bookings { is_fairly_credited(result.spots[at], booking) }

  // A spot counts exactly the downloads so far in its window that had the ad read properly.
  claim every at, booking in @bookings {
    rules.is_line_of(result.spots[at], booking, @start_by_rules(at, catalog))
  }

  claim rules.has_right_windows(result, @sale())
  claim every line in result.spots {
    last = min(line.last_day.day_number(), today)
    proper = catalog.proper_downloads(line.spot, line.first_day.day_number(), last)
    line.counted == if line.state is :not_accepted { 0 } else { proper }
  }

  claim every line in result.spots { rules.has_right_shortfall(line, today) }
  claim every line in result.spots {
    missing = catalog.missing_days(
      episode_of(line.spot),
      line.first_day.day_number(),
      line.last_day.day_number(),
    )
    rules.gives_missing_days(line, missing)
  }

  claim rules.has_right_forecast(result.balance, paid, replacements, today)
  claim every at, line in result.spots {
    airs_by = rules.air_day(@bookings[at])
    is_out = catalog.release_day(episode_of(line.spot)) is not none
    rules.has_right_state(line, airs_by, is_out, catalog.is_faulty(line.spot), today)
  }

  // Nobody pays for an ad that hasn't aired, or that has never been read properly.
  claim every line in result.spots {
    if catalog.release_day(episode_of(line.spot)) is none or catalog.awaits_first_fix(line.spot) {
      line.credited == 0
    }
  }

  claim if result.refund is some(due) { rules.is_refund_date(due.due_on, result, @sale()) }
  claim if result.refund is not none {
    (result.status is :refund_due) == not @is_before_refund_date(today, catalog)
  }

  claim rules.has_right_replacements_left(result, @sale())
  claim rules.has_right_campaign(result, @promise)
  claim rules.has_right_status(result, @sale(), today)
  claim rules.are_refund_values(
    result.already_refunded,
    result.refund?.amount else 0,
    result.balance,
    @promise.price,
  )

  // Nothing that's booked, postponed or left undone can put the refund off past this.
  claim if result.refund is some(due) { due.due_on.day_number() <= latest_deadline }
  claim if result.balance.outstanding > 0 and today >= latest_deadline {
    result.status is :refund_due
  }

  claim (result.refund is not none) == (result.balance.outstanding > 0)
  claim result.already_refunded + (result.refund?.amount else 0) <= @promise.price

  dates = @paid_dates(catalog)
  var balance = copy @before_delivery
  var spots = List.filled_by(@bookings.size, at => @measure(at, dates.deadline, catalog, today))

  // The minimums add up to no more than the total, so there's never too much to hold back.
  prove spots[..@paid_count].map(line => line.minimum)
    == rules.paid_spots(@promise).map(each => each.minimum)
  credit_spots(edit balance, edit spots, @paid_count)

  // The rules count every date and attempt from the lines, where the code uses the bookings.
  prove spots.size == @bookings.size
  prove every at, line in spots { @is_measured(line, at, dates.deadline, catalog, today) }

  prove spots[..@paid_count].map(line => line.first_day.day_number())
    == @starts_by_rules(catalog)[..@paid_count]
  prove spots[@paid_count..].count(line => rules.is_agreed(line))
    == @bookings[@paid_count..].count(booking => booking.counts())
  prove rules.lists_paid_spots(spots, @promise)
  prove rules.paid_spots(@promise).size == @paid_count
  prove spots.all(line => line.credited <= line.counted)
  prove spots.any(line => rules.is_agreed(line) and line.last_day.day_number() + 1 == dates.closes)

  prove spots[..@paid_count].sum(line => line.minimum) <= balance.promised
  anticipate_spots(edit balance, spots, @paid_count, today)
  values = balance.refund_values(@promise.price)
  refund_day = @refund_due_day(dates, catalog)
  prove every at, line in spots {
    line.last_day.day_number() + 1 == @close_by_rules(at, dates.deadline, catalog)
      and rules.is_agreed(line) == @bookings[at].counts()
  }

  refund = Refund { due_on: Date.from_day_number(refund_day), amount: values.outstanding }

  Standing {
    promise: @promise.id,
    contract: @contract,
    sponsor: @sponsor,
    status: status(balance.outstanding, dates.closes, refund_day, today),
    balance,
    already_refunded: values.made,
    refund: if balance.outstanding > 0 { refund } else { none },
    replacements_left: @replacements_left(),
    campaign: if @promise.is_campaign() { campaign_of(spots[..@paid_count]) } else { none },
    spots,
  }
}

fn campaign_of(paid: [SpotStanding]) -> Campaign {
  proved require paid.sum(line => line.minimum) <= Int.max_value()
  spec closed = paid.filter(line => line.state is :closed)
  claim never panics
  claim result.paid_spots == paid.size and result.closed == closed.size
  claim result.below_minimum == closed.sum(line => rules.lack(line))

  Campaign {
    paid_spots: paid.size,
    closed: paid.count(line => line.state is :closed),
    below_minimum: paid.sum(line => if line.state is :closed {
      max(line.minimum - line.counted, 0)
    } else {
      0
    }),
  }
}

pub spec fn is_fairly_credited(line: SpotStanding, booking: Booking) -> Bool {
  has_consent = rules.has_consent(booking)
  line.spot == booking.spot and line.credited <= line.counted and (has_consent or line.counted == 0)
}

fn status(outstanding: Count, closes: Day, refund_day: Day, today: Day) -> Status {
  if outstanding == 0 { return :settled }
  if today >= refund_day { return :refund_due }
  if today >= closes { :short } else { :counting }
}

// All that a line says of its booking, but for its credit.
spec fn Account.is_measured(
  self,
  line: SpotStanding,
  at: Int,
  deadline: Day,
  catalog: Catalog,
  today: Day,
) -> Bool {
  booking = @bookings[at]
  airs_by = rules.air_day(booking)
  released = catalog.release_day(episode_of(booking.spot))
  first = line.first_day.day_number()
  last = line.last_day.day_number()
  proper = catalog.proper_downloads(line.spot, first, min(last, today))
  rules.is_line_of(line, booking, @start_by_rules(at, catalog))
    and last + 1 == min(first + @terms.window_days, deadline)
    and line.counted == (if rules.is_agreed(line) { proper } else { 0 })
    and (line.counted == 0 or (released is not none and not catalog.awaits_first_fix(line.spot)))
    and rules.has_right_shortfall(line, today)
    and rules.gives_missing_days(line, catalog.missing_days(episode_of(line.spot), first, last))
    and rules.has_right_state(
      line,
      airs_by,
      released is not none,
      catalog.is_faulty(line.spot),
      today,
    )
}

// Says how a spot has done, with nothing credited yet.
fn Account.measure(self, at: Size, deadline: Day, catalog: Catalog, today: Day) -> SpotStanding {
  proved require at < @bookings.size and @holds_paid_windows(deadline, catalog)
  claim never panics
  claim @is_measured(result, at, deadline, catalog, today)

  booking = @bookings[at]
  window = @capped_window(at, deadline, catalog)
  state = @spot_state(booking, window, catalog, today)
  counted = if booking.counts() {
    catalog.downloads(booking.spot, window.first, min(window.last, today))
  } else {
    0
  }

  shortfall: Shortfall? = if state is :closed and counted < booking.expected {
    Shortfall {
      opened_on: Date.from_day_number(window.last + 1),
      downloads: booking.expected - counted,
    }
  } else {
    none
  }

  SpotStanding {
    spot: booking.spot,
    state,
    first_day: Date.from_day_number(window.first),
    last_day: Date.from_day_number(window.last),
    expected: booking.expected,
    minimum: booking.minimum,
    counted,
    credited: 0,
    shortfall,
    days_without_figure: if state is :closed {
      Positive.of(
        catalog.days_without_figure(booking.spot.episode_key(), window.first, window.last)
      )
    } else {
      none
    },
  }
}

fn Account.spot_state(
  self,
  booking: Booking,
  window: Window,
  catalog: Catalog,
  today: Day,
) -> SpotState {
  if not booking.counts() { return :not_accepted }
  if today > window.last { return :closed }
  if catalog.is_faulty(booking.spot) { return :faulty }
  if booking.release_day(catalog) is not none { return :running }

  // The deadline may come before it's to air, if it's postponed or a paid episode was early.
  airs_by = booking.air_day()
  if today >= airs_by or airs_by > window.last { :late } else { :upcoming }
}
