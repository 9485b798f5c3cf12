// One promise, and the events that change it. Its parts work out its dates and its standing.
part account/dates, account/standing, lemmas/account

import time { Date }
import ./balance { Balance, Count, Positive, Settlement }
import ./catalog { Catalog, Day, EpisodeKey, Spot }
import ./contract { Contract, Promise, Terms }
import ./credit { anticipate_spots, credit_spots }
import ./event { Event, Postponement }
import ./harm
import ./history
import ./problem { Problem, Refusal }
import ./rules { Sale, episode_of }
import ./standing { Campaign, Refund, Shortfall, SpotStanding, SpotState, Standing, Status }

const last_day_of_9999 = 2_932_896

// A spot that runs for a promise.
pub data Booking {
  spot: Spot,
  airs_by: Day,
  postponed_to: Day? = none,  // From its episode's latest postponement that applied to the promise.
  expected: Positive,
  minimum: Count = 0,
  needs_acceptance: Bool = false,  // This is decided when it's offered.
  is_accepted: Bool = false,
}

fn Booking.counts(self) -> Bool { not @needs_acceptance or @is_accepted }

fn Booking.release_day(self, catalog: Catalog) -> Day? { catalog.release_day(@spot.episode_key()) }

pub type Account {
  contract: Text,
  pub readonly sponsor: Text,
  pub readonly terms: Terms,
  pub readonly promise: Promise,
  pub readonly bookings: List<Booking>,  // The paid spots, and then the replacements.
  paid_count: Size,

  // Deliveries aren't kept here, since a recount or a fault can change them. They get whatever room
  // the refunds and waivers leave.
  before_delivery: Balance,
}
  claim @before_delivery.promised == rules.total(@promise) and @before_delivery.delivered == 0
  claim @before_delivery.promised >= 1 and @before_delivery.on_its_way == 0
  claim 0 < @paid_count <= @bookings.size
  claim @paid_count == rules.paid_spots(@promise).size
    and rules.books_paid_spots(@bookings, @promise)
  claim rules.has_separate_episodes(@promise)
  claim every j, later in @bookings {
    every i in 0..j { @bookings[i].spot != later.spot }
  }

  // No more replacements are tried than the contract allows.
  claim if @terms.max_replacements is some(limit) {
    @bookings[@paid_count..].count(booking => rules.has_consent(booking)) <= limit
  }

  // Every date that's worked out for it is in the calendar.
  claim rules.latest_deadline(@promise, @terms) <= last_day_of_9999

pub spec fn Account.sale(self) -> Sale {
  Sale { contract: @contract, sponsor: @sponsor, terms: @terms, promise: @promise }
}

pub spec fn Account.refunded(self) -> Int { @before_delivery.refunded }

pub spec fn Account.waived(self) -> Int { @before_delivery.waived }

// The account has the spots, refunds and waivers that these events give it, and no others.
pub spec fn Account.follows(self, events: [Event], sales: [Sale]) -> Bool {
  @bookings == history.bookings(events, sales, @sale())
    and @refunded() == events.sum(event => history.refunded_by(event, @promise.id))
    and @waived() == events.sum(event => history.waived_by(event, @promise.id))
}

pub fn Account.new(contract: Contract, promise: Promise) -> Account {
  claim succeeds
    == (rules.latest_deadline(promise, contract.terms) <= last_day_of_9999
      and rules.total(promise) <= Int.max_value()
      and rules.has_separate_episodes(promise))
  claim if succeeds { result.sale() == rules.sale(contract, promise) }
  claim if succeeds { result.bookings == rules.paid_bookings(promise) }
  claim if succeeds { result.refunded() == 0 and result.waived() == 0 }

  paid_spots = promise.paid_spots()

  // The first spot's episode is left out, which spares most promises an allocation.
  var total = 0, other_episodes = Set<EpisodeKey>()
  for at, paid in paid_spots {
    invariant total == paid_spots[..at].sum(done => done.downloads)
    invariant every done in paid_spots[..at] {
      done.airs_by.day_number() + contract.terms.window_days + contract.terms.make_good_days
        <= last_day_of_9999
    }

    invariant every key: EpisodeKey {
      other_episodes.has(key) == any i in 1..at { episode_of(paid_spots[i].spot) == key }
    }

    invariant every j in 0..at {
      every i in 0..j {
        not rules.share_episode(paid_spots[i].spot, paid_spots[j].spot)
      }
    }

    total = total.checked_add(paid.downloads) else fail Problem.too_large
    latest_close = paid.airs_by.plus_days(contract.terms.window_days) else fail Problem.too_far
    if latest_close.plus_days(contract.terms.make_good_days) is none { fail Problem.too_far }
    if at == 0 { continue }

    episode = paid.spot.episode_key()
    if paid_spots[0].spot.is_in(episode) or other_episodes.has(episode) {
      fail Refusal { subject: promise.subject_at(at), problem: :same_episode }
    }

    other_episodes.add(episode)
  }

  Account {
    contract: contract.id,
    sponsor: contract.sponsor,
    terms: contract.terms,
    promise,
    bookings: paid_spots.map(paid => Booking {
      spot: paid.spot,
      airs_by: paid.airs_by.day_number(),
      expected: paid.downloads,
      minimum: paid.minimum,
    }),
    paid_count: paid_spots.size,
    before_delivery: Balance.new(total),
  }
}

pub fn Account.offer(edit self, take booking: Booking, catalog: Catalog, today: Day) {
  proved require every other in @bookings { other.spot != booking.spot }
  claim if fails { identical(self, old self) } else { @bookings == old @bookings + [old booking] }
  claim harm.leaves_past_spots(old @bookings, @bookings, catalog, today)

  if not @has_attempts_left() { fail Problem.no_attempts_left }
  if booking.release_day(catalog) is some(day) and day < today { fail Problem.already_released }

  if booking.airs_by < today { fail Problem.air_date_passed }
  if booking.airs_by >= @quick_deadline(catalog) { fail Problem.airs_too_late }
  @bookings.push(booking)
}

// A postponement that's dated on or after the refund date would take the refund back, so it's left
// out. That holds even if nothing is outstanding, since a recount or a fault may change that.
pub fn Account.postpone(edit self, postponement: Postponement, catalog: Catalog) {
  spec day = postponement.date.day_number()
  claim @bookings == history.with_postponement(
    old @bookings,
    postponement,
    (old self).starts_by_rules(catalog),
    @sale(),
  )
  claim identical(self, Account { ..old self, bookings: @bookings })
  claim if not (old self).is_before_refund_date(day, catalog) { identical(self, old self) }

  if postponement.date.day_number() >= @refund_due_day(@paid_dates(catalog), catalog) { return }
  episode = postponement.episode_key()
  for edit booking in @bookings {
    if booking.spot.is_in(episode) { booking.postponed_to = postponement.airs_by.day_number() }
  }
}

pub fn Account.accept(edit self, spot: Spot) {
  claim if fails { identical(self, old self) }
  claim if succeeds { @bookings == history.with_acceptance(old @bookings, spot) }

  position = @find_replacement(spot)
  if not @bookings[position].counts() and not @has_attempts_left() { fail Problem.no_attempts_left }
  @bookings[position].is_accepted = true
}

// A spot stays once it's out, or counts and is overdue, so no credit or failed attempt is undone.
pub fn Account.withdraw(edit self, spot: Spot, catalog: Catalog, today: Day) {
  claim if fails { identical(self, old self) }
  claim if succeeds {
    (old @bookings).any(booking => booking.spot == spot)
      and @bookings == (old @bookings).filter(booking => booking.spot != spot)
  }

  claim harm.leaves_past_spots(old @bookings, @bookings, catalog, today)

  offered = @bookings[@find_replacement(spot)]
  if offered.release_day(catalog) is not none { fail Problem.already_released }
  if offered.counts() and offered.airs_by < today { fail Problem.air_date_passed }
  spec paid = @bookings[..@paid_count]
  spec replacements = @bookings[@paid_count..]
  prove @bookings == paid + replacements
  prove paid.filter(booking => booking.spot != spot) == paid
  @bookings.retain(booking => booking.spot != spot)
  prove @bookings == paid + replacements.filter(booking => booking.spot != spot)
  prove @bookings[..@paid_count] == paid
  prove @bookings[@paid_count..] == replacements.filter(booking => booking.spot != spot)
}

pub fn Account.has_spot_in(self, episode: EpisodeKey) -> Bool {
  claim result == history.has_spot_in(@bookings, episode)

  @bookings.any(booking => booking.spot.is_in(episode))
}

pub fn Account.has_paid_spot_on(self, show: Str) -> Bool {
  claim result == rules.is_paid_show(show, @promise)

  @bookings[..@paid_count].any(paid => paid.spot.show == show)
}

pub fn Account.settle(
  edit self,
  how: Settlement,
  downloads: Positive,
  catalog: Catalog,
  today: Day,
) {
  claim if fails { identical(self, old self) }
  claim fails == (downloads > (old self).standing(catalog, today).balance.outstanding)
  claim identical(self, Account { ..old self, before_delivery: @before_delivery })
  claim if succeeds {
    @refunded() == (old self).refunded() + (if how is :refund { downloads } else { 0 })
      and @waived() == (old self).waived() + (if how is :waiver { downloads } else { 0 })
  }

  if downloads > @standing(catalog, today).balance.outstanding { fail Problem.not_outstanding }
  @before_delivery.settle(how, downloads)
}

// An answer is usually to a recent offer, so the search starts at the end.
fn Account.find_replacement(self, spot: Spot) -> Size {
  claim succeeds
    == (@bookings.any(booking => booking.spot == spot) and not rules.is_paid_spot(spot, @promise))
  claim if succeeds {
    @paid_count <= result < @bookings.size and @bookings[result].spot == spot
  }

  position =
    @bookings.find_last_where(booking => booking.spot == spot) else fail Problem.not_offered
  if position < @paid_count { fail Problem.not_offered }
  position
}

// An offer that doesn't count isn't an attempt.
fn Account.replacements_left(self) -> Count? {
  limit = try @terms.max_replacements
  limit - @bookings[@paid_count..].count(booking => booking.counts())
}

fn Account.has_attempts_left(self) -> Bool { @replacements_left() != 0 }
