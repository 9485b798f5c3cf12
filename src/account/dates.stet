// A promise's windows, its deadline and its refund date.
part of account

// The days on which a spot's downloads count, including both ends.
data Window { first: Day, last: Day }

// The dates that the paid spots set for the whole promise.
data Schedule {
  closes: Day,    // The first day after all of their windows.
  deadline: Day,  // The first day on which it's too late to make a shortfall good.
}

// Every window ends before the deadline, so nothing can put the refund off. A replacement's is cut
// short there. A paid one has to be whole before a refund is due, so it stops waiting in time.
fn Account.window(self, at: Size, deadline: Day, catalog: Catalog) -> Window {
  proved require at < @bookings.size and @holds_paid_windows(deadline, catalog)
  claim never panics
  claim result.first == @window_start(at, catalog)
  claim result.last + 1 == @window_close(at, deadline, catalog)

  opens = window_opens(@bookings[at], catalog)
  first = if at < @paid_count { min(opens, deadline - @terms.window_days) } else { opens }
  Window { first, last: min(first + @terms.window_days, deadline) - 1 }
}

// The day that a spot goes by, which a postponement can only make later than its own.
fn air_day(booking: Booking) -> Day {
  max(booking.postponed_to else booking.airs_by, booking.airs_by)
}

// A window doesn't wait for a late episode, or one that never came out would never fall short.
fn window_opens(booking: Booking, catalog: Catalog) -> Day {
  released = booking.release_day(catalog) else return air_day(booking)
  min(released, air_day(booking))
}

// Any paid window may be the last to end, since an episode can come out early or be postponed.
fn Account.schedule(self, catalog: Catalog) -> Schedule {
  spec days = @bookings[..@paid_count].map(booking => window_opens(booking, catalog))
  spec latest_deadline = rules.latest_deadline(@promise, @terms)
  claim never panics
  claim result.closes == min(rules.latest(days) + @terms.window_days, latest_deadline)
  claim result.closes > @window_start(0, catalog)
  claim result.deadline == min(result.closes + @terms.make_good_days, latest_deadline)
  claim @holds_paid_windows(result.deadline, catalog)

  // No window opens after the day that its spot goes by, so starting with the latest paid spot
  // usually leaves no other episode to look up.
  paid = @bookings[..@paid_count]
  latest = @latest_paid()
  var last_opens = window_opens(latest, catalog)
  for at, booking in paid {
    invariant every done in paid[..at] { window_opens(done, catalog) <= last_opens }
    invariant any each in paid { window_opens(each, catalog) == last_opens }

    if air_day(booking) > last_opens {
      last_opens = max(last_opens, window_opens(booking, catalog))
    }
  }

  // A postponement needs no acceptance, so it can't give the network longer than the contract does.
  deadline = min(last_opens, latest.airs_by) + @terms.window_days + @terms.make_good_days
  Schedule { closes: min(last_opens + @terms.window_days, deadline), deadline }
}

// Each offer asks for this. The other paid spots matter only if the latest came out early.
fn Account.deadline(self, catalog: Catalog) -> Day {
  claim result == @schedule(catalog).deadline

  latest = @latest_paid()
  if window_opens(latest, catalog) < latest.airs_by { return @schedule(catalog).deadline }
  latest.airs_by + @terms.window_days + @terms.make_good_days
}

// The paid spot that the contract gives the latest date.
fn Account.latest_paid(self) -> read Booking {
  @bookings[..@paid_count].max_by(paid => paid.airs_by) else panic("a promise has a paid spot")
}

// The refund is due at the deadline. With no attempts left, it's due as soon as all the spots that
// count have closed.
fn Account.refund_day(self, schedule: Schedule, catalog: Catalog) -> Day {
  proved require schedule == @schedule(catalog)
  claim never panics
  claim if @has_attempts_left() {
    result == schedule.deadline
  } else {
    result >= schedule.closes
      and (every at, booking in @bookings {
        not booking.counts() or @window_close(at, schedule.deadline, catalog) <= result
      })
      and (result == schedule.closes or any at, booking in @bookings {
        booking.counts() and @window_close(at, schedule.deadline, catalog) == result
      })
  }

  claim result <= schedule.deadline
  claim every day: Int { (day < result) == @is_before_refund_date(day, catalog) }

  spec opens = @bookings[..@paid_count].map(booking => window_opens(booking, catalog))
  spec starts = @window_starts(catalog)[..@paid_count]
  spec last_start = rules.latest_deadline(@promise, @terms) - @terms.window_days
  proof latest_of_limited(opens, starts, last_start)
  prove rules.latest(starts) + @terms.window_days == schedule.closes
  if @has_attempts_left() { return schedule.deadline }

  var due = schedule.closes
  for at in @paid_count..@bookings.size {
    invariant schedule.closes <= due <= schedule.deadline
    invariant every done in 0..at {
      not @bookings[done].counts() or @window_close(done, schedule.deadline, catalog) <= due
    }

    invariant any done in 0..at {
      @bookings[done].counts() and @window_close(done, schedule.deadline, catalog) == due
    }

    if @bookings[at].counts() {
      due = max(due, @window(at, schedule.deadline, catalog).last + 1)
    }
  }

  due
}

// The day on which the rules start the window of the booking at that position.
pub spec fn Account.window_start(self, at: Int, catalog: Catalog) -> Int {
  booking = @bookings[at]
  airs_by = rules.air_day(booking)
  rules.window_start(at, airs_by, catalog.release_day(episode_of(booking.spot)), @sale())
}

pub spec fn Account.window_starts(self, catalog: Catalog) -> [Int] {
  range_list(0, @bookings.size).map(at => @window_start(at, catalog))
}

// The first day after that window.
spec fn Account.window_close(self, at: Int, deadline: Day, catalog: Catalog) -> Int {
  min(@window_start(at, catalog) + @terms.window_days, deadline)
}

pub spec fn Account.is_before_refund_date(self, day: Int, catalog: Catalog) -> Bool {
  rules.is_before_refund_date(day, @bookings, @window_starts(catalog), @sale())
}

// Only the latest deadline ever makes a paid window stop waiting.
spec fn Account.holds_paid_windows(self, deadline: Day, catalog: Catalog) -> Bool {
  latest_deadline = rules.latest_deadline(@promise, @terms)
  deadline <= latest_deadline and every paid in @bookings[..@paid_count] {
    deadline == latest_deadline or window_opens(paid, catalog) + @terms.window_days <= deadline
  }
}
