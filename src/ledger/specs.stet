// The terms that the ledger's claims use. No code calls them.
part of ledger

spec fn is_entry_of(entry: Entry, accounts: [Account]) -> Bool {
  entry.position < accounts.size
    and accounts[entry.position].sponsor == entry.sponsor
    and history.has_spot_in(accounts[entry.position].bookings, entry.episode)
}

internal spec fn Ledger.sales(self) -> [Sale] { @accounts.map(account => account.sale()) }

// The ledger holds just what these events say.
internal spec fn Ledger.follows(self, events: [Event]) -> Bool {
  @catalog.follows(events)
    and @knows_write_offs(events)
    and @knows_new_dates(events)
    and every account in @accounts { account.follows(events, @sales()) }
}

spec fn Ledger.knows_new_dates(self, events: [Event]) -> Bool {
  every episode: EpisodeKey {
    @new_dates.get(episode) == history.postponed_to(events, episode)
  }
}

spec fn Ledger.knows_write_offs(self, events: [Event]) -> Bool {
  every write_off: WriteOff {
    @write_offs.has((:refund, write_off)) == events.has(:refunded(write_off))
      and @write_offs.has((:waiver, write_off)) == events.has(:waived(write_off))
  }
}

// The spots that one of its accounts is to have after the event, by what the ledger holds.
spec fn Ledger.bookings_after(self, event: Event, account: Account) -> [Booking] {
  before = account.bookings
  id = account.promise.id
  match event {
    :postponed(e) =>
      history.with_postponement(before, e, account.starts_by_rules(@catalog), account.sale())
    :offered(e) if e.promise == id => {
      episode = episode_of(e.spot)
      is_sponsor_there = @sponsor_has_spot(account.sponsor, episode)
      before + [history.booking_for(e, account.promise, is_sponsor_there, @new_dates.get(episode))]
    }
    :accepted(e) if e.promise == id => history.with_acceptance(before, e.spot)
    :withdrawn(e) if e.promise == id => before.filter(booking => booking.spot != e.spot)
    else => before
  }
}

spec fn Ledger.sponsor_has_spot(self, sponsor: Str, episode: EpisodeKey) -> Bool {
  any account in @accounts {
    account.sponsor == sponsor and history.has_spot_in(account.bookings, episode)
  }
}

// The account differs from what it was just by that postponement, and not at all if that came too
// late.
spec fn is_postponed(account: Account, before: Account, e: Postponement, catalog: Catalog) -> Bool {
  account.bookings == history.with_postponement(
    before.bookings,
    e,
    before.starts_by_rules(catalog),
    before.sale(),
  )
    and account.sale() == before.sale()
    and account.refunded() == before.refunded()
    and account.waived() == before.waived()
    and (before.is_before_refund_date(e.date.day_number(), catalog) or identical(account, before))
}

spec fn Ledger.is_in_order(self, date: Date) -> Bool {
  @latest is not some(latest) or date.day_number() >= latest
}

// It isn't to an earlier day, and its episode isn't out.
spec fn Ledger.can_postpone(self, e: Postponement) -> Bool {
  e.airs_by >= e.date
    and history.episode_named(:postponed(e)) is some(episode)
    and @catalog.release_day(episode) is none
}

// Its promise has that offer, which can still be withdrawn.
spec fn Ledger.can_withdraw(self, answer: Answer, today: Day) -> Bool {
  released = @catalog.release_day(episode_of(answer.spot))
  any account in @accounts {
    account.promise.id == answer.promise and account.bookings.any(booking => {
      booking.spot == answer.spot and rules.can_withdraw(booking, account.promise, released, today)
    })
  }
}

// Its promise has that many outstanding.
spec fn Ledger.has_outstanding(self, write_off: WriteOff, today: Day) -> Bool {
  any account in @accounts {
    account.promise.id == write_off.promise
      and write_off.downloads <= account.standing(@catalog, today).balance.outstanding
  }
}

// A refund or a waiver is added in full, as that kind, to the promise that it names. Nothing else
// changes those amounts.
spec fn adds_only_its_write_off(event: Event, before: Account, after: Account) -> Bool {
  after.refunded() == before.refunded() + history.refunded_by(event, after.promise.id)
    and after.waived() == before.waived() + history.waived_by(event, after.promise.id)
}
