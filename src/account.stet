// One promise, and the rules that say where it stands.
import time { Date }
import ./balance { Balance, Count, Positive, Settlement }
import ./catalog { Catalog, Day, EpisodeKey, Spot }
import ./contract { Contract, Promise, Terms }
import ./credit { anticipate_spots, credit_spots }
import ./event { Event, Offer, Postponement }
import ./harm
import ./history
import ./problem { Problem, Refusal }
import ./rules { Sale, episode_of }
import ./standing { Campaign, Refund, Shortfall, SpotStanding, SpotState, Standing, Status }

const last_day_of_9999 = 2_932_896

// A spot that runs for a promise.
pub data Booking {
  spot: Spot,
  airs_by: Day,
  postponed_to: Day? = none,  // From its episode's latest postponement that applied to the promise.
  expected: Positive,
  minimum: Count = 0,
  needs_acceptance: Bool = false,  // This is decided when it's offered.
  is_accepted: Bool = false,
}

fn Booking.counts(self) -> Bool { not @needs_acceptance or @is_accepted }

fn Booking.release_day(self, catalog: Catalog) -> Day? { catalog.release_day(@spot.episode_key()) }

pub type Account {
  contract: Text,
  pub readonly sponsor: Text,
  pub readonly terms: Terms,
  pub readonly promise: Promise,
  pub readonly bookings: List<Booking>,  // The paid spots, and then the replacements.
  paid_count: Size,

  // Deliveries aren't kept here, since a recount or a fault can change them. They get whatever room
  // the refunds and waivers leave.
  before_delivery: Balance,
}
  claim @before_delivery.promised == rules.total(@promise) and @before_delivery.delivered == 0
  claim @before_delivery.promised >= 1 and @before_delivery.on_its_way == 0
  claim 0 < @paid_count <= @bookings.size
  claim @paid_count == rules.paid_spots(@promise).size
    and rules.books_paid_spots(@bookings, @promise)
  claim rules.has_separate_episodes(@promise)
  claim every j, later in @bookings {
    every i in 0..j { @bookings[i].spot != later.spot }
  }

  // No more replacements are tried than the contract allows.
  claim if @terms.max_replacements is some(limit) {
    @bookings[@paid_count..].count(booking => rules.has_consent(booking)) <= limit
  }

  // Every date that's worked out for it is in the calendar.
  claim rules.latest_deadline(@promise, @terms) <= last_day_of_9999

// The days on which a spot's downloads count, including both ends.
data Window { first: Day, last: Day }

// The dates that the paid spots set for the whole promise.
data Schedule {
  closes: Day,    // The first day after all of their windows.
  deadline: Day,  // The first day on which it's too late to make a shortfall good.
}

pub spec fn Account.sale(self) -> Sale {
  Sale { contract: @contract, sponsor: @sponsor, terms: @terms, promise: @promise }
}

pub spec fn Account.refunded(self) -> Int { @before_delivery.refunded }

pub spec fn Account.waived(self) -> Int { @before_delivery.waived }

// The account has the spots, refunds and waivers that these events give it, and no others.
pub spec fn Account.follows(self, events: [Event], sales: [Sale]) -> Bool {
  @bookings == history.bookings(events, sales, @sale())
    and @refunded() == events.sum(event => history.refunded_by(event, @promise.id))
    and @waived() == events.sum(event => history.waived_by(event, @promise.id))
}

pub fn Account.new(contract: Contract, promise: Promise) -> Account {
  claim succeeds
    == (rules.latest_deadline(promise, contract.terms) <= last_day_of_9999
      and rules.total(promise) <= Int.max_value()
      and rules.has_separate_episodes(promise))
  claim if succeeds { result.sale() == rules.sale(contract, promise) }
  claim if succeeds { result.bookings == rules.paid_bookings(promise) }
  claim if succeeds { result.refunded() == 0 and result.waived() == 0 }

  paid_spots = promise.paid_spots()

  // The first spot's episode is left out, which spares most promises an allocation.
  var total = 0, other_episodes = Set<EpisodeKey>()
  for at, paid in paid_spots {
    invariant total == paid_spots[..at].sum(done => done.downloads)
    invariant every done in paid_spots[..at] {
      done.airs_by.day_number() + contract.terms.window_days + contract.terms.make_good_days
        <= last_day_of_9999
    }

    invariant every key: EpisodeKey {
      other_episodes.has(key) == any i in 1..at { episode_of(paid_spots[i].spot) == key }
    }

    invariant every j in 0..at {
      every i in 0..j {
        not rules.share_episode(paid_spots[i].spot, paid_spots[j].spot)
      }
    }

    total = total.checked_add(paid.downloads) else fail Problem.too_large
    latest_close = paid.airs_by.plus_days(contract.terms.window_days) else fail Problem.too_far
    if latest_close.plus_days(contract.terms.make_good_days) is none { fail Problem.too_far }
    if at == 0 { continue }

    episode = paid.spot.episode_key()
    if paid_spots[0].spot.is_in(episode) or other_episodes.has(episode) {
      fail Refusal { subject: promise.subject_at(at), problem: :same_episode }
    }

    other_episodes.add(episode)
  }

  Account {
    contract: contract.id,
    sponsor: contract.sponsor,
    terms: contract.terms,
    promise,
    bookings: paid_spots.map(paid => Booking {
      spot: paid.spot,
      airs_by: paid.airs_by.day_number(),
      expected: paid.downloads,
      minimum: paid.minimum,
    }),
    paid_count: paid_spots.size,
    before_delivery: Balance.new(total),
  }
}

pub fn Account.offer(
  edit self,
  offer: Offer,
  is_second_slot: Bool,
  postponed_to: Day?,
  catalog: Catalog,
  today: Day,
) {
  proved require every booking in @bookings { booking.spot != offer.spot }
  claim if fails {
    identical(self, old self)
  } else {
    @bookings
      == old @bookings + [history.booking_for(offer, @promise, is_second_slot, postponed_to)]
  }

  booking = Booking {
    spot: offer.spot,
    airs_by: offer.airs_by.day_number(),
    postponed_to,
    expected: offer.downloads,
    needs_acceptance: @needs_acceptance(offer.spot, is_second_slot),
  }

  if not @has_attempts_left() { fail Problem.no_attempts_left }
  if booking.release_day(catalog) is some(day) and day < today { fail Problem.already_released }

  if booking.airs_by < today { fail Problem.air_date_passed }
  if booking.airs_by >= @deadline(catalog) { fail Problem.airs_too_late }
  @bookings.push(booking)
}

// A postponement that's dated on or after the refund date would take the refund back, so it's left
// out. That holds even if nothing is outstanding, since a recount or a fault may change that.
pub fn Account.postpone(edit self, postponement: Postponement, catalog: Catalog) {
  spec day = postponement.date.day_number()
  claim @bookings == history.with_postponement(
    old @bookings,
    postponement,
    (old self).window_starts(catalog),
    @sale(),
  )
  claim identical(self, Account { ..old self, bookings: @bookings })
  claim if not (old self).is_before_refund_date(day, catalog) { identical(self, old self) }

  if postponement.date.day_number() >= @refund_day(@schedule(catalog), catalog) { return }
  episode = postponement.episode_key()
  for edit booking in @bookings {
    if booking.spot.is_in(episode) { booking.postponed_to = postponement.airs_by.day_number() }
  }
}

pub fn Account.accept(edit self, spot: Spot) {
  claim if fails { identical(self, old self) }
  claim if succeeds { @bookings == history.with_acceptance(old @bookings, spot) }

  position = @find_replacement(spot)
  if not @bookings[position].counts() and not @has_attempts_left() { fail Problem.no_attempts_left }
  @bookings[position].is_accepted = true
}

// A spot stays once it's out, or counts and is overdue, so no credit or failed attempt is undone.
pub fn Account.withdraw(edit self, spot: Spot, catalog: Catalog, today: Day) {
  claim if fails { identical(self, old self) }
  claim if succeeds {
    (old @bookings).any(booking => booking.spot == spot)
      and @bookings == (old @bookings).filter(booking => booking.spot != spot)
  }

  claim harm.leaves_past_spots(old @bookings, @bookings, catalog, today)

  offered = @bookings[@find_replacement(spot)]
  if offered.release_day(catalog) is not none { fail Problem.already_released }
  if offered.counts() and offered.airs_by < today { fail Problem.air_date_passed }
  spec paid = @bookings[..@paid_count]
  spec replacements = @bookings[@paid_count..]
  prove @bookings == paid + replacements
  prove paid.filter(booking => booking.spot != spot) == paid
  @bookings.retain(booking => booking.spot != spot)
  prove @bookings == paid + replacements.filter(booking => booking.spot != spot)
  prove @bookings[..@paid_count] == paid
  prove @bookings[@paid_count..] == replacements.filter(booking => booking.spot != spot)
}

pub fn Account.has_spot_in(self, episode: EpisodeKey) -> Bool {
  claim result == history.has_spot_in(@bookings, episode)

  @bookings.any(booking => booking.spot.is_in(episode))
}

pub fn Account.settle(
  edit self,
  how: Settlement,
  downloads: Positive,
  catalog: Catalog,
  today: Day,
) {
  claim if fails { identical(self, old self) }
  claim fails == (downloads > (old self).standing(catalog, today).balance.outstanding)
  claim identical(self, Account { ..old self, before_delivery: @before_delivery })
  claim if succeeds {
    @refunded() == (old self).refunded() + (if how is :refund { downloads } else { 0 })
      and @waived() == (old self).waived() + (if how is :waiver { downloads } else { 0 })
  }

  if downloads > @standing(catalog, today).balance.outstanding { fail Problem.not_outstanding }
  @before_delivery.settle(how, downloads)
}

// An answer is usually to a recent offer, so the search starts at the end.
fn Account.find_replacement(self, spot: Spot) -> Size {
  claim succeeds
    == (@bookings.any(booking => booking.spot == spot) and not rules.is_paid_spot(spot, @promise))
  claim if succeeds {
    @paid_count <= result < @bookings.size and @bookings[result].spot == spot
  }

  position =
    @bookings.find_last_where(booking => booking.spot == spot) else fail Problem.not_offered
  if position < @paid_count { fail Problem.not_offered }
  position
}

// The sponsor bought the audiences of the paid spots' shows, so another show's takes its consent.
// So does a second slot in an episode, under any of its promises, which gets the same listeners
// again.
fn Account.needs_acceptance(self, spot: Spot, is_second_slot: Bool) -> Bool {
  is_second_slot or not @bookings[..@paid_count].any(paid => paid.spot.show == spot.show)
}

// An offer that doesn't count isn't an attempt.
fn Account.replacements_left(self) -> Count? {
  limit = try @terms.max_replacements
  limit - @bookings[@paid_count..].count(booking => booking.counts())
}

fn Account.has_attempts_left(self) -> Bool { @replacements_left() != 0 }

// Where the promise stands at the end of the day.
pub fn Account.standing(self, catalog: Catalog, today: Day) -> Standing {
  spec paid = result.spots[..@paid_count]
  spec replacements = result.spots[@paid_count..]
  spec latest_deadline = rules.latest_deadline(@promise, @terms)

  // Other claims call this, and would hold only for the calls that return.
  claim never panics
  claim terminates

  claim rules.is_standing_of(result, @sale())
  claim result.balance.refunded == @before_delivery.refunded
  claim result.balance.waived == @before_delivery.waived

  claim result.spots.size == @bookings.size
  claim rules.has_right_credits(result.balance, paid, replacements)
  claim every at, booking in @bookings { is_fairly_credited(result.spots[at], booking) }

  // A spot counts exactly the downloads so far in its window that had the ad read properly.
  claim every at, booking in @bookings {
    rules.is_line_of(result.spots[at], booking, @window_start(at, catalog))
  }

  claim rules.has_right_windows(result, @sale())
  claim every line in result.spots {
    last = min(line.last_day.day_number(), today)
    proper = catalog.proper_downloads(line.spot, line.first_day.day_number(), last)
    line.counted == if line.state is :not_accepted { 0 } else { proper }
  }

  claim every line in result.spots { rules.has_right_shortfall(line, today) }
  claim every line in result.spots {
    missing = catalog.missing_days(
      episode_of(line.spot),
      line.first_day.day_number(),
      line.last_day.day_number(),
    )
    rules.gives_missing_days(line, missing)
  }

  claim rules.has_right_forecast(result.balance, paid, replacements, today)
  claim every at, line in result.spots {
    airs_by = rules.air_day(@bookings[at])
    is_out = catalog.release_day(episode_of(line.spot)) is not none
    rules.has_right_state(line, airs_by, is_out, catalog.is_faulty(line.spot), today)
  }

  // Nobody pays for an ad that hasn't aired, or that has never been read properly.
  claim every line in result.spots {
    if catalog.release_day(episode_of(line.spot)) is none or catalog.awaits_first_fix(line.spot) {
      line.credited == 0
    }
  }

  claim if result.refund is some(due) { rules.is_refund_date(due.due_on, result, @sale()) }
  claim if result.refund is not none {
    (result.status is :refund_due) == not @is_before_refund_date(today, catalog)
  }

  claim rules.has_right_replacements_left(result, @sale())
  claim rules.has_right_campaign(result, @promise)
  claim rules.has_right_status(result, @sale(), today)
  claim rules.are_refund_values(
    result.already_refunded,
    result.refund?.amount else 0,
    result.balance,
    @promise.price,
  )

  // Nothing that's booked, postponed or left undone can put the refund off past this.
  claim if result.refund is some(due) { due.due_on.day_number() <= latest_deadline }
  claim if result.balance.outstanding > 0 and today >= latest_deadline {
    result.status is :refund_due
  }

  claim (result.refund is not none) == (result.balance.outstanding > 0)
  claim result.already_refunded + (result.refund?.amount else 0) <= @promise.price

  schedule = @schedule(catalog)
  var balance = copy @before_delivery
  var spots = List.filled_by(@bookings.size, at => @measure(at, schedule.deadline, catalog, today))

  // The minimums add up to no more than the total, so there's never too much to hold back.
  prove spots[..@paid_count].map(line => line.minimum)
    == rules.paid_spots(@promise).map(each => each.minimum)
  credit_spots(edit balance, edit spots, @paid_count)

  // The rules count every date and attempt from the lines, where the code uses the bookings.
  prove spots.size == @bookings.size
  prove every at, line in spots { @is_measured(line, at, schedule.deadline, catalog, today) }

  spec opens = @bookings[..@paid_count].map(booking => window_opens(booking, catalog))
  spec starts = spots[..@paid_count].map(line => line.first_day.day_number())
  spec last_start = latest_deadline - @terms.window_days
  prove every at, start in starts { start == min(opens[at], last_start) }
  proof latest_of_limited(opens, starts, last_start)
  prove spots[@paid_count..].count(line => rules.is_agreed(line))
    == @bookings[@paid_count..].count(booking => booking.counts())
  prove rules.lists_paid_spots(spots, @promise)
  prove rules.paid_spots(@promise).size == @paid_count
  prove spots.all(line => line.credited <= line.counted)
  prove spots.any(
    line => rules.is_agreed(line) and line.last_day.day_number() + 1 == schedule.closes
  )

  prove spots[..@paid_count].sum(line => line.minimum) <= balance.promised
  anticipate_spots(edit balance, spots, @paid_count, today)
  values = balance.refund_values(@promise.price)
  refund_day = @refund_day(schedule, catalog)
  prove every at, line in spots {
    line.last_day.day_number() + 1 == @window_close(at, schedule.deadline, catalog)
      and rules.is_agreed(line) == @bookings[at].counts()
  }

  refund = Refund { due_on: Date.from_day_number(refund_day), amount: values.outstanding }

  Standing {
    promise: @promise.id,
    contract: @contract,
    sponsor: @sponsor,
    status: status(balance.outstanding, schedule.closes, refund_day, today),
    balance,
    already_refunded: values.made,
    refund: if balance.outstanding > 0 { refund } else { none },
    replacements_left: @replacements_left(),
    campaign: if @promise.is_campaign() { campaign_of(spots[..@paid_count]) } else { none },
    spots,
  }
}

proof fn latest_of_limited(days: [Int], limited: [Int], limit: Int) {
  require limited.size == days.size > 0
  require every at, day in limited { day == min(days[at], limit) }
  claim rules.latest(limited) == min(rules.latest(days), limit)
}

fn campaign_of(paid: [SpotStanding]) -> Campaign {
  proved require paid.sum(line => line.minimum) <= Int.max_value()
  spec closed = paid.filter(line => line.state is :closed)
  claim never panics
  claim result.paid_spots == paid.size and result.closed == closed.size
  claim result.below_minimum == closed.sum(line => rules.lack(line))

  Campaign {
    paid_spots: paid.size,
    closed: paid.count(line => line.state is :closed),
    below_minimum: paid.sum(line => if line.state is :closed {
      max(line.minimum - line.counted, 0)
    } else {
      0
    }),
  }
}

// The catalog and the account stand in for the events, so the standing is right for those too.
pub proof fn stands_after_events(
  account: Account,
  catalog: Catalog,
  today: Day,
  events: [Event],
  sales: [Sale],
) {
  require account.follows(events, sales), catalog.follows(events)
  claim history.is_standing_after(
    events,
    sales,
    account.standing(catalog, today),
    account.sale(),
    today,
  )

  standing = account.standing(catalog, today)
  prove every line in standing.spots { history.has_right_missing_days(line, events) } by {
    first = line.first_day.day_number()
    last = line.last_day.day_number()
    prove catalog.missing_days(episode_of(line.spot), first, last)
      == history.missing_days(events, episode_of(line.spot), first, last)
  }

  prove every line in standing.spots { history.has_right_count(line, events, today) } by {
    first = line.first_day.day_number()
    last = min(line.last_day.day_number(), today)
    prove catalog.proper_downloads(line.spot, first, last)
      == history.proper_downloads(events, line.spot, first, last)
  }
}

pub spec fn is_fairly_credited(line: SpotStanding, booking: Booking) -> Bool {
  has_consent = rules.has_consent(booking)
  line.spot == booking.spot and line.credited <= line.counted and (has_consent or line.counted == 0)
}

fn status(outstanding: Count, closes: Day, refund_day: Day, today: Day) -> Status {
  if outstanding == 0 { return :settled }
  if today >= refund_day { return :refund_due }
  if today >= closes { :short } else { :counting }
}

// The day on which the rules start the window of the booking at that position.
pub spec fn Account.window_start(self, at: Int, catalog: Catalog) -> Int {
  booking = @bookings[at]
  airs_by = rules.air_day(booking)
  rules.window_start(at, airs_by, catalog.release_day(episode_of(booking.spot)), @sale())
}

pub spec fn Account.window_starts(self, catalog: Catalog) -> [Int] {
  range_list(0, @bookings.size).map(at => @window_start(at, catalog))
}

// The first day after that window.
spec fn Account.window_close(self, at: Int, deadline: Day, catalog: Catalog) -> Int {
  min(@window_start(at, catalog) + @terms.window_days, deadline)
}

pub spec fn Account.is_before_refund_date(self, day: Int, catalog: Catalog) -> Bool {
  rules.is_before_refund_date(day, @bookings, @window_starts(catalog), @sale())
}

// Only the latest deadline ever makes a paid window stop waiting.
spec fn Account.holds_paid_windows(self, deadline: Day, catalog: Catalog) -> Bool {
  latest_deadline = rules.latest_deadline(@promise, @terms)
  deadline <= latest_deadline and every paid in @bookings[..@paid_count] {
    deadline == latest_deadline or window_opens(paid, catalog) + @terms.window_days <= deadline
  }
}

// All that a line says of its booking, but for its credit.
spec fn Account.is_measured(
  self,
  line: SpotStanding,
  at: Int,
  deadline: Day,
  catalog: Catalog,
  today: Day,
) -> Bool {
  booking = @bookings[at]
  airs_by = rules.air_day(booking)
  released = catalog.release_day(episode_of(booking.spot))
  first = line.first_day.day_number()
  last = line.last_day.day_number()
  proper = catalog.proper_downloads(line.spot, first, min(last, today))
  rules.is_line_of(line, booking, @window_start(at, catalog))
    and last + 1 == min(first + @terms.window_days, deadline)
    and line.counted == (if rules.is_agreed(line) { proper } else { 0 })
    and (line.counted == 0 or (released is not none and not catalog.awaits_first_fix(line.spot)))
    and rules.has_right_shortfall(line, today)
    and rules.gives_missing_days(line, catalog.missing_days(episode_of(line.spot), first, last))
    and rules.has_right_state(
      line,
      airs_by,
      released is not none,
      catalog.is_faulty(line.spot),
      today,
    )
}

// Says how a spot has done, with nothing credited yet.
fn Account.measure(self, at: Size, deadline: Day, catalog: Catalog, today: Day) -> SpotStanding {
  proved require at < @bookings.size and @holds_paid_windows(deadline, catalog)
  claim never panics
  claim @is_measured(result, at, deadline, catalog, today)

  booking = @bookings[at]
  window = @window(at, deadline, catalog)
  state = @spot_state(booking, window, catalog, today)
  counted = if booking.counts() {
    catalog.downloads(booking.spot, window.first, min(window.last, today))
  } else {
    0
  }

  shortfall: Shortfall? = if state is :closed and counted < booking.expected {
    Shortfall {
      opened_on: Date.from_day_number(window.last + 1),
      downloads: booking.expected - counted,
    }
  } else {
    none
  }

  SpotStanding {
    spot: booking.spot,
    state,
    first_day: Date.from_day_number(window.first),
    last_day: Date.from_day_number(window.last),
    expected: booking.expected,
    minimum: booking.minimum,
    counted,
    credited: 0,
    shortfall,
    days_without_figure: if state is :closed {
      Positive.of(
        catalog.days_without_figure(booking.spot.episode_key(), window.first, window.last)
      )
    } else {
      none
    },
  }
}

fn Account.spot_state(
  self,
  booking: Booking,
  window: Window,
  catalog: Catalog,
  today: Day,
) -> SpotState {
  if not booking.counts() { return :not_accepted }
  if today > window.last { return :closed }
  if catalog.is_faulty(booking.spot) { return :faulty }
  if booking.release_day(catalog) is not none { return :running }

  // The deadline may come before it's to air, if it's postponed or a paid episode was early.
  airs_by = air_day(booking)
  if today >= airs_by or airs_by > window.last { :late } else { :upcoming }
}

// Every window ends before the deadline, so nothing can put the refund off. A replacement's is cut
// short there. A paid one has to be whole before a refund is due, so it stops waiting in time.
fn Account.window(self, at: Size, deadline: Day, catalog: Catalog) -> Window {
  proved require at < @bookings.size and @holds_paid_windows(deadline, catalog)
  claim never panics
  claim result.first == @window_start(at, catalog)
  claim result.last + 1 == @window_close(at, deadline, catalog)

  opens = window_opens(@bookings[at], catalog)
  first = if at < @paid_count { min(opens, deadline - @terms.window_days) } else { opens }
  Window { first, last: min(first + @terms.window_days, deadline) - 1 }
}

// The day that a spot goes by, which a postponement can only make later than its own.
fn air_day(booking: Booking) -> Day {
  max(booking.postponed_to else booking.airs_by, booking.airs_by)
}

// A window doesn't wait for a late episode, or one that never came out would never fall short.
fn window_opens(booking: Booking, catalog: Catalog) -> Day {
  released = booking.release_day(catalog) else return air_day(booking)
  min(released, air_day(booking))
}

// Any paid window may be the last to end, since an episode can come out early or be postponed.
fn Account.schedule(self, catalog: Catalog) -> Schedule {
  spec days = @bookings[..@paid_count].map(booking => window_opens(booking, catalog))
  spec latest_deadline = rules.latest_deadline(@promise, @terms)
  claim never panics
  claim result.closes == min(rules.latest(days) + @terms.window_days, latest_deadline)
  claim result.closes > @window_start(0, catalog)
  claim result.deadline == min(result.closes + @terms.make_good_days, latest_deadline)
  claim @holds_paid_windows(result.deadline, catalog)

  // No window opens after the day that its spot goes by, so starting with the latest paid spot
  // usually leaves no other episode to look up.
  paid = @bookings[..@paid_count]
  latest = @latest_paid()
  var last_opens = window_opens(latest, catalog)
  for at, booking in paid {
    invariant every done in paid[..at] { window_opens(done, catalog) <= last_opens }
    invariant any each in paid { window_opens(each, catalog) == last_opens }

    if air_day(booking) > last_opens {
      last_opens = max(last_opens, window_opens(booking, catalog))
    }
  }

  // A postponement needs no acceptance, so it can't give the network longer than the contract does.
  deadline = min(last_opens, latest.airs_by) + @terms.window_days + @terms.make_good_days
  Schedule { closes: min(last_opens + @terms.window_days, deadline), deadline }
}

// Each offer asks for this. The other paid spots matter only if the latest came out early.
fn Account.deadline(self, catalog: Catalog) -> Day {
  claim result == @schedule(catalog).deadline

  latest = @latest_paid()
  if window_opens(latest, catalog) < latest.airs_by { return @schedule(catalog).deadline }
  latest.airs_by + @terms.window_days + @terms.make_good_days
}

// The paid spot that the contract gives the latest date.
fn Account.latest_paid(self) -> read Booking {
  @bookings[..@paid_count].max_by(paid => paid.airs_by) else panic("a promise has a paid spot")
}

// The refund is due at the deadline. With no attempts left, it's due as soon as all the spots that
// count have closed.
fn Account.refund_day(self, schedule: Schedule, catalog: Catalog) -> Day {
  proved require schedule == @schedule(catalog)
  claim never panics
  claim if @has_attempts_left() {
    result == schedule.deadline
  } else {
    result >= schedule.closes
      and (every at, booking in @bookings {
        not booking.counts() or @window_close(at, schedule.deadline, catalog) <= result
      })
      and (result == schedule.closes or any at, booking in @bookings {
        booking.counts() and @window_close(at, schedule.deadline, catalog) == result
      })
  }

  claim result <= schedule.deadline
  claim every day: Int { (day < result) == @is_before_refund_date(day, catalog) }

  spec opens = @bookings[..@paid_count].map(booking => window_opens(booking, catalog))
  spec starts = @window_starts(catalog)[..@paid_count]
  spec last_start = rules.latest_deadline(@promise, @terms) - @terms.window_days
  proof latest_of_limited(opens, starts, last_start)
  prove rules.latest(starts) + @terms.window_days == schedule.closes
  if @has_attempts_left() { return schedule.deadline }

  var due = schedule.closes
  for at in @paid_count..@bookings.size {
    invariant schedule.closes <= due <= schedule.deadline
    invariant every done in 0..at {
      not @bookings[done].counts() or @window_close(done, schedule.deadline, catalog) <= due
    }

    invariant any done in 0..at {
      @bookings[done].counts() and @window_close(done, schedule.deadline, catalog) == due
    }

    if @bookings[at].counts() {
      due = max(due, @window(at, schedule.deadline, catalog).last + 1)
    }
  }

  due
}
