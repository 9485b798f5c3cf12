// A promise's dates. Each follows from the one before:
// - A spot's uncapped start is when its window would start if there were no deadline.
// - The paid spots' starts give the promise's `PaidDates`, which include its deadline.
// - The deadline caps each spot's window.
// - The refund is due on the deadline, or with no attempts left, when the windows have closed.
part of account

// The dates that the paid spots set for the whole promise.
data PaidDates {
  closes: Day,    // The first day after all of their windows.
  deadline: Day,  // The first day on which it's too late to make a shortfall good.
}

// The days on which a spot's downloads count, including both ends.
data Window { first: Day, last: Day }

// The day that a spot goes by, which a postponement can only make later than its own.
fn Booking.air_day(self) -> Day { max(@postponed_to else @airs_by, @airs_by) }

// A window doesn't wait for a late episode, or one that never came out would never fall short.
fn Booking.uncapped_start(self, catalog: Catalog) -> Day {
  released = @release_day(catalog) else return @air_day()
  min(released, @air_day())
}

// Any paid window may be the last to end, since an episode can come out early or be postponed.
fn Account.paid_dates(self, catalog: Catalog) -> PaidDates {
  spec starts = @starts_by_rules(catalog)[..@paid_count]
  spec latest_deadline = rules.latest_deadline(@promise, @terms)
  claim never panics
  claim result.closes == rules.latest(starts) + @terms.window_days
  claim @start_by_rules(0, catalog) < result.closes <= latest_deadline
  claim result.deadline == min(result.closes + @terms.make_good_days, latest_deadline)
  claim @holds_paid_windows(result.deadline, catalog)

  // No window starts after the day that its spot goes by, so beginning with the latest paid spot
  // usually leaves no other episode to look up.
  paid = @bookings[..@paid_count]
  latest = @latest_paid()
  var last_start = latest.uncapped_start(catalog)
  for at, booking in paid {
    invariant every done in paid[..at] { done.uncapped_start(catalog) <= last_start }
    invariant any each in paid { each.uncapped_start(catalog) == last_start }

    if booking.air_day() > last_start {
      last_start = max(last_start, booking.uncapped_start(catalog))
    }
  }

  spec uncapped = paid.map(booking => booking.uncapped_start(catalog))
  proof latest_of_capped(uncapped, starts, latest_deadline - @terms.window_days)

  // A postponement needs no acceptance, so it can't give the network longer than the contract does.
  deadline = min(last_start, latest.airs_by) + @terms.window_days + @terms.make_good_days
  PaidDates { closes: min(last_start + @terms.window_days, deadline), deadline }
}

// A quicker way to just the deadline, which each offer asks for. The other paid spots matter only
// if the latest came out early.
fn Account.quick_deadline(self, catalog: Catalog) -> Day {
  claim result == @paid_dates(catalog).deadline

  latest = @latest_paid()
  if latest.uncapped_start(catalog) < latest.airs_by { return @paid_dates(catalog).deadline }
  latest.airs_by + @terms.window_days + @terms.make_good_days
}

// The paid spot that the contract gives the latest date.
fn Account.latest_paid(self) -> read Booking {
  @bookings[..@paid_count].max_by(paid => paid.airs_by) else panic("a promise has a paid spot")
}

// Every window ends before the deadline, so nothing can put the refund off. A replacement's is cut
// short there. A paid one has to be whole before a refund is due, so it stops waiting in time.
fn Account.capped_window(self, at: Size, deadline: Day, catalog: Catalog) -> Window {
  proved require at < @bookings.size and @holds_paid_windows(deadline, catalog)
  claim never panics
  claim result.first == @start_by_rules(at, catalog)
  claim result.last + 1 == @close_by_rules(at, deadline, catalog)

  start = @bookings[at].uncapped_start(catalog)
  first = if at < @paid_count { min(start, deadline - @terms.window_days) } else { start }
  Window { first, last: min(first + @terms.window_days, deadline) - 1 }
}

// The refund is due at the deadline. With no attempts left, it's due as soon as all the spots that
// count have closed.
fn Account.refund_due_day(self, dates: PaidDates, catalog: Catalog) -> Day {
  proved require dates == @paid_dates(catalog)
  claim never panics
  claim if @has_attempts_left() {
    result == dates.deadline
  } else {
    result >= dates.closes
      and (every at, booking in @bookings {
        not booking.counts() or @close_by_rules(at, dates.deadline, catalog) <= result
      })
      and (result == dates.closes or any at, booking in @bookings {
        booking.counts() and @close_by_rules(at, dates.deadline, catalog) == result
      })
  }

  claim result <= dates.deadline
  claim every day: Int { (day < result) == @is_before_refund_date(day, catalog) }

  if @has_attempts_left() { return dates.deadline }

  var due = dates.closes
  for at in @paid_count..@bookings.size {
    invariant dates.closes <= due <= dates.deadline
    invariant every done in 0..at {
      not @bookings[done].counts() or @close_by_rules(done, dates.deadline, catalog) <= due
    }

    invariant any done in 0..at {
      @bookings[done].counts() and @close_by_rules(done, dates.deadline, catalog) == due
    }

    if @bookings[at].counts() {
      due = max(due, @capped_window(at, dates.deadline, catalog).last + 1)
    }
  }

  due
}

// The rest is for claims. Those named `by_rules` ask rules.stet, and none of the code above.

// The first day of the window of the booking at that position.
pub spec fn Account.start_by_rules(self, at: Int, catalog: Catalog) -> Int {
  booking = @bookings[at]
  airs_by = rules.air_day(booking)
  rules.window_start(at, airs_by, catalog.release_day(episode_of(booking.spot)), @sale())
}

pub spec fn Account.starts_by_rules(self, catalog: Catalog) -> [Int] {
  range_list(0, @bookings.size).map(at => @start_by_rules(at, catalog))
}

// The first day after that window.
spec fn Account.close_by_rules(self, at: Int, deadline: Day, catalog: Catalog) -> Int {
  min(@start_by_rules(at, catalog) + @terms.window_days, deadline)
}

pub spec fn Account.is_before_refund_date(self, day: Int, catalog: Catalog) -> Bool {
  rules.is_before_refund_date(day, @bookings, @starts_by_rules(catalog), @sale())
}

// Only the latest deadline ever makes a paid window stop waiting.
spec fn Account.holds_paid_windows(self, deadline: Day, catalog: Catalog) -> Bool {
  latest_deadline = rules.latest_deadline(@promise, @terms)
  deadline <= latest_deadline and every paid in @bookings[..@paid_count] {
    deadline == latest_deadline or paid.uncapped_start(catalog) + @terms.window_days <= deadline
  }
}
