// Every promise, and the history so far. Events go in one at a time, in order of date.
part ledger/specs, lemmas/ledger

import time { Date }
import ./account { Account, Booking, stands_after_events }
import ./balance { Settlement }
import ./catalog { Catalog, Day, EpisodeKey, Spot, other_events_change_nothing }
import ./contract { Contract, Promise }
import ./event { Answer, Event, Offer, Postponement, WriteOff }
import ./harm
import ./history
import ./lineups { Entry, Lineups }
import ./problem { Problem, Refusal }
import ./rules { Sale, episode_of }
import ./standing { Standing }

pub type Ledger {
  accounts: List<Account> = [],
  positions: Map<Text, Size> = Map(),  // Each promise's place in `accounts`, by its id.
  lineups: Lineups = Lineups.new(),
  new_dates: Map<EpisodeKey, Day> = Map(),  // For a spot that's booked after a postponement.
  write_offs: Set<(Settlement, WriteOff)> = Set(),  // The refunds and waivers that were taken.
  catalog: Catalog = Catalog.new(),
  latest: Day? = none,
}
  claim every id, position in @positions {
    position < @accounts.size and @accounts[position].promise.id == id
  }

  // So no two promises have the same id.
  claim every position, account in @accounts { @positions.get(account.promise.id) == position }

  // No spot is booked for two promises, since it has only one holder.
  claim every position, account in @accounts {
    every booking in account.bookings { @lineups.holder(booking.spot) == position }
  }

  // Nor is it booked twice for the same promise.
  claim every account in @accounts {
    every i, booking in account.bookings {
      every j in 0..i { account.bookings[j].spot != booking.spot }
    }
  }

  claim every entry: Entry { @lineups.has(entry) == is_entry_of(entry, @accounts) }

pub fn Ledger.new(contracts: [Contract]) -> Ledger fails Refusal {
  // There's an account for each promise of each contract, and no other.
  claim if succeeds { result.sales() == rules.sales(contracts) }
  claim if succeeds { result.follows([]) }

  var ledger = Ledger {}, all_downloads = 0, all_cents = 0
  for at, contract in contracts {
    invariant ledger.sales() == rules.sales(contracts[..at])
    invariant ledger.follows([])

    for next, promise in contract.promises {
      invariant ledger.sales()
        == rules.sales(contracts[..at])
          + contract.promises[..next].map(each => rules.sale(contract, each))

      {
        // If these sums fit, so does every total in a report.
        for paid in promise.paid_spots() {
          all_downloads = all_downloads.checked_add(paid.downloads) else fail Problem.too_large
        }

        all_cents = all_cents.checked_add(promise.price.units) else fail Problem.too_large
        ledger.open_account(contract, promise)
      } catch Problem(problem) {
        fail Refusal { subject: :promise(promise.id), problem }
      }
    }
  }

  ledger
}

fn Ledger.open_account(edit self, contract: Contract, promise: Promise) {
  claim if succeeds {
    @sales() == (old self).sales() + [rules.sale(contract, promise)]
  }

  claim if succeeds and (old self).follows([]) { @follows([]) }

  if @positions.has(promise.id) { fail Problem.duplicate_promise }
  if promise.paid_spots().find_where(paid => @lineups.is_booked(paid.spot)) is some(at) {
    fail Refusal { subject: promise.subject_at(at), problem: :spot_taken }
  }

  account = Account.new(contract, promise)
  @positions[promise.id] = @accounts.size
  prove every paid in account.bookings { not @lineups.is_booked(paid.spot) }
  for at, paid in account.bookings {
    invariant every done in account.bookings[..at] { @lineups.holder(done.spot) == @accounts.size }
    invariant every spot: Spot {
      if (old @lineups).holder(spot) is some(position) { @lineups.holder(spot) == position }
    }

    invariant every entry: Entry {
      @lineups.has(entry)
        == ((old @lineups).has(entry)
          or (entry.position == @accounts.size
            and entry.sponsor == contract.sponsor
            and history.has_spot_in(account.bookings[..at], entry.episode)))
    }

    @lineups.add(paid.spot, account, @accounts.size)
  }

  @accounts.push(account)
}

// Takes the event, or else refuses it and changes nothing.
pub fn Ledger.record(edit self, event: Event) fails Problem {
  claim if fails { identical(self, old self) }

  // Which events are taken. Beyond their order, that's claimed only of these types.
  spec day = event.date().day_number()
  claim if succeeds { (old self).is_in_order(event.date()) and @latest == day }
  claim if event is :postponed(e) {
    succeeds == ((old self).is_in_order(e.date) and (old self).can_postpone(e))
  }

  claim if event is :withdrawn(e) {
    succeeds == ((old self).is_in_order(e.date) and (old self).can_withdraw(e, e.date.day_number()))
  }

  claim if event is :refunded(e) | :waived(e) {
    is_allowed =
      (old self).is_in_order(e.date) and (old self).has_outstanding(e, e.date.day_number())
    every earlier: List<Event> {
      if (old self).follows(earlier) { succeeds == (is_allowed and not earlier.has(event)) }
    }
  }

  // What an event changes. It's kept, and what was sold, to whom and on what terms stays.
  claim @sales() == (old self).sales()
  claim if succeeds {
    every earlier: List<Event> {
      if (old self).follows(earlier) { @follows(earlier + [event]) }
    }
  }

  claim if succeeds {
    every at, account in @accounts {
      before = (old @accounts)[at]
      account.bookings == (old self).bookings_after(event, before)
        and adds_only_its_write_off(event, before, account)
    }
  }

  // The harm that no event does.
  claim if succeeds { harm.overwrites_nothing(event, old @catalog) }
  claim harm.spares_earlier_days(event, old @catalog, @catalog)
  claim every at, account in @accounts {
    before = (old @accounts)[at].bookings
    harm.leaves_past_spots(before, account.bookings, old @catalog, day)
      and harm.accepts_only_as_told(event, account.promise, before, account.bookings)
  }

  claim if event is :postponed(e) {
    every at, account in @accounts {
      before = (old @accounts)[at].standing(old @catalog, e.date.day_number())
      harm.keeps_due_refund(before, account.standing(@catalog, e.date.day_number()))
    }
  }

  proof books_as_history_does(self, event)
  today = @day_of(event.date())
  match event {
    :released(_) | :downloads(_) | :recount(_) | :fixed(_) => @catalog.record(event, today)
    :faulty(reading) => {
      // A misspelled slot would otherwise leave the faulty downloads counted.
      if not @lineups.is_booked(reading.spot) { fail Problem.not_booked }
      @catalog.record(event, today)
    }
    :postponed(postponement) => @postpone(postponement)
    :offered(offer) => @book_replacement(offer, today)
    :accepted(answer) => @accounts[@position_of(answer.promise)].accept(answer.spot)
    :withdrawn(answer) => @withdraw(answer, today)
    :refunded(write_off) => @settle(:refund, write_off, today)
    :waived(write_off) => @settle(:waiver, write_off, today)
  }

  @latest = today

  // Taking each field by itself, one type of event at a time, keeps the proof short.
  proof other_events_change_nothing(old @catalog, event)
  prove every earlier: List<Event> {
    if (old @catalog).follows(earlier) { @catalog.follows(earlier + [event]) }
  } by {
    cases event
  }

  prove every position, account in @accounts {
    account.bookings == (old self).bookings_after(event, (old @accounts)[position])
  } by {
    cases event
  }

  prove every earlier: List<Event> {
    if (old self).knows_write_offs(earlier) { @knows_write_offs(earlier + [event]) }
  } by {
    cases event
  }

  prove every earlier: List<Event> {
    if (old self).knows_new_dates(earlier) { @knows_new_dates(earlier + [event]) }
  } by {
    cases event
  }

  prove @sales() == (old self).sales()
}

fn Ledger.postpone(edit self, postponement: Postponement) {
  spec key = postponement.episode_key()
  claim succeeds == (old self).can_postpone(postponement)
  claim if fails { identical(self, old self) }
  claim @accounts.size == old @accounts.size
  claim if succeeds {
    every other: EpisodeKey {
      @new_dates.get(other)
        == if other == key {
          postponement.airs_by.day_number()
        } else {
          (old @new_dates).get(other)
        }
    }
  }

  claim every at, account in @accounts {
    harm.leaves_past_spots(
      (old @accounts)[at].bookings,
      account.bookings,
      @catalog,
      postponement.date.day_number(),
    )
  }

  claim every at, account in @accounts {
    before = (old @accounts)[at]
    if succeeds {
      is_postponed(account, before, postponement, @catalog)
    } else {
      identical(account, before)
    }
  }

  episode = postponement.episode_key()
  if postponement.airs_by < postponement.date { fail Problem.past_day }
  if @catalog.release_day(episode) is not none { fail Problem.already_released }

  @new_dates[episode] = postponement.airs_by.day_number()
  lineup = @lineups.promises_in(episode)
  prove every at, account in @accounts {
    lineup.has(at) == history.has_spot_in(account.bookings, episode)
  } by {
    prove @lineups.has(Entry { episode, sponsor: account.sponsor, position: at })
      == history.has_spot_in(account.bookings, episode)
  }

  for position in lineup {
    invariant @accounts.size == old @accounts.size
    invariant every at, account in @accounts {
      before = (old @accounts)[at]
      if _rest.has(at) {
        identical(account, before)
      } else {
        is_postponed(account, before, postponement, @catalog)
      }
    }

    @accounts[position].postpone(postponement, @catalog)
  }
}

fn Ledger.book_replacement(edit self, offer: Offer, today: Day) {
  claim @accounts.size == old @accounts.size
  claim if succeeds {
    every at, account in @accounts {
      account.bookings == (old self).bookings_after(:offered(offer), (old @accounts)[at])
    }
  }

  claim every at, account in @accounts {
    harm.leaves_past_spots((old @accounts)[at].bookings, account.bookings, @catalog, today)
  }

  position = @position_of(offer.promise)
  if @lineups.is_booked(offer.spot) { fail Problem.spot_taken }

  // `new_dates` has an episode's latest postponement even if that came too late for this promise.
  // Going by such a date could put off a refund that's already due. It's safe only because an
  // account takes no offer from its refund date on, so every postponement so far came in time for
  // it.
  booking = Booking {
    spot: offer.spot,
    airs_by: offer.airs_by.day_number(),
    postponed_to: @new_dates.get(offer.spot.episode_key()),
    expected: offer.downloads,
    needs_acceptance: @needs_acceptance(@accounts[position], offer.spot),
  }

  @accounts[position].offer(booking, @catalog, today)
  @lineups.add(offer.spot, @accounts[position], position)
}

// The sponsor bought the audiences of the paid spots' shows, so another show's takes its consent.
// So does an episode where it already has a spot, under any of its promises, since that gets the
// same listeners again.
fn Ledger.needs_acceptance(self, account: Account, spot: Spot) -> Bool {
  spec episode = episode_of(spot)
  claim result
    == (@sponsor_has_spot(account.sponsor, episode)
      or not rules.is_paid_show(spot.show, account.promise))

  prove every at, other in @accounts {
    @lineups.has(Entry { episode, sponsor: other.sponsor, position: at })
      == history.has_spot_in(other.bookings, episode)
  }

  @lineups.has_sponsor(spot.episode_key(), account.sponsor)
    or not account.has_paid_spot_on(spot.show)
}

fn Ledger.withdraw(edit self, answer: Answer, today: Day) {
  claim succeeds == (old self).can_withdraw(answer, today)
  claim @accounts.size == old @accounts.size
  claim every at, account in @accounts {
    harm.leaves_past_spots((old @accounts)[at].bookings, account.bookings, @catalog, today)
  }

  claim if succeeds {
    every at, account in @accounts {
      before = (old @accounts)[at].bookings
      account.bookings
        == if account.promise.id == answer.promise {
          before.filter(booking => booking.spot != answer.spot)
        } else {
          before
        }
    }
  }

  position = @position_of(answer.promise)
  @accounts[position].withdraw(answer.spot, @catalog, today)
  prove @lineups.holder(answer.spot) == position
  prove every booking in @accounts[position].bookings {
    booking.spot != answer.spot and @lineups.holder(booking.spot) == position
  }

  prove every at, account in @accounts {
    every booking in account.bookings {
      booking.spot != answer.spot and @lineups.holder(booking.spot) == at
    }
  } by {
    cases at == position
  }

  @lineups.remove(answer.spot, @accounts[position], position)
}

fn Ledger.settle(edit self, how: Settlement, write_off: WriteOff, today: Day) {
  claim succeeds
    == (not (old @write_offs).has((how, write_off))
      and (old self).has_outstanding(write_off, today))

  claim @accounts.size == old @accounts.size
  claim if succeeds {
    every at, account in @accounts {
      before = (old @accounts)[at]
      added = if account.promise.id == write_off.promise { write_off.downloads } else { 0 }
      account.refunded() == before.refunded() + (if how is :refund { added } else { 0 })
        and account.waived() == before.waived() + (if how is :waiver { added } else { 0 })
    }
  }

  claim if succeeds {
    every taken: (Settlement, WriteOff) {
      @write_offs.has(taken) == ((old @write_offs).has(taken) or taken == (how, write_off))
    }
  }

  // Two exports that overlap would otherwise hide money that's still owed.
  if @write_offs.has((how, write_off)) { fail Problem.listed_twice }
  @accounts[@position_of(write_off.promise)].settle(how, write_off.downloads, @catalog, today)
  @write_offs.put((how, write_off))
}

fn Ledger.position_of(self, promise: Str) -> Size {
  @positions.get(promise) else fail Problem.unknown_promise
}

// Where each promise stands at the end of the day, in the contracts' order.
pub fn Ledger.standings(self, date: Date) -> List<Standing> fails Problem {
  // It answers for any day but one before its latest event, since it keeps no earlier states.
  claim fails == (@latest is some(latest) and date.day_number() < latest)

  claim if succeeds {
    result.size == @accounts.size and every position, account in @accounts {
      result[position] == account.standing(@catalog, date.day_number())
    }
  }

  // Each is right for its contract, and for the events that the ledger has taken.
  claim if succeeds {
    every events: List<Event> {
      if @follows(events) {
        every position, sold in @sales() {
          history.is_standing_after(events, @sales(), result[position], sold, date.day_number())
        }
      }
    }
  }

  claim if succeeds {
    every position, sold in @sales() { harm.refunds_in_time(result[position], sold) }
  }

  claim if succeeds { rules.credits_each_spot_once(result) }
  claim if succeeds {
    every events: List<Event> {
      if @follows(events) { harm.repeats_no_listeners(result, @sales(), events) }
    }
  }

  today = @day_of(date)
  standings = @accounts.map(account => account.standing(@catalog, today))
  proof standings_are_right(self, standings, today)
  standings
}

// The ledger keeps no earlier states, so it can't go back before its latest event.
fn Ledger.day_of(self, date: Date) -> Day {
  day = date.day_number()
  if @latest is some(latest) and day < latest { fail Problem.out_of_order }
  day
}
