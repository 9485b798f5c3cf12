// Compares the ledger with a slow model of the rules in README.md. The model keeps nothing
// but the events that it allowed, and what was decided as each postponement or offer was taken. It
// goes through them again for every question.
import random
import ./balance { Money }
import ./catalog { Spot }
import ./contract { Contract, PaidSpot, Promise, Terms }
import ./event { Event }
import ./ledger { Ledger }
import ./reports { Book, Report }
import ./problem { Problem }
import ./samples
import ./standing { Campaign, Shortfall, SpotStanding, SpotState, Standing, Status }
import ./statement

data Model {
  contracts: List<Contract>,
  log: List<Event> = [],
  too_late: List<(Int, Text)> = [],  // A postponement's place in the log, and a promise's id.
  second_slots: List<Int> = [],  // The places of offers in an episode where the sponsor had a spot.
  today: Int = 0,
}

fn Model.record(edit self, event: Event) {
  if event is :postponed(e) {
    missed = @promises().filter(promise => e.date.day_number() >= @refund_day(promise))
    for promise in missed { @too_late.push((@log.size, promise.id)) }
  }

  if event is :offered(e) and @promise(e.promise) is some(promise) {
    own = @promises().filter(other => @contract(other).sponsor == @contract(promise).sponsor)
    episodes = own.flat_map(other => @runs(other)).map(run => (run.spot.show, run.spot.episode))
    if episodes.has((e.spot.show, e.spot.episode)) { @second_slots.push(@log.size) }
  }

  @log.push(event)
}

// A spot that's booked for a promise.
data Run {
  spot: Spot,
  airs_by: Int,
  expected: Int,
  minimum: Int = 0,
  is_paid: Bool = false,
  counts: Bool,
}

fn Model.promises(self) -> List<Promise> { @contracts.flat_map(contract => contract.promises) }

fn Model.contract(self, promise: Promise) -> read Contract {
  @contracts.first_where(contract => contract.promises.any(each => each.id == promise.id))
    else panic("each promise comes from a contract")
}

fn Model.terms(self, promise: Promise) -> Terms { @contract(promise).terms }

fn Model.released(self, show: Str, episode: Str) -> Int? {
  for event in @log {
    if event is :released(e) and e.show == show and e.episode == episode {
      return e.date.day_number()
    }
  }

  none
}

// The day that a spot goes by. Its `airs_by` is still what offers and withdrawals go by.
fn Model.air_day(self, promise: Promise, run: Run) -> Int {
  var day = run.airs_by
  for at, event in @log {
    if event is :postponed(e) and e.show == run.spot.show and e.episode == run.spot.episode {
      if @too_late.has((at, promise.id)) { continue }
      day = if e.airs_by.day_number() > run.airs_by { e.airs_by.day_number() } else { run.airs_by }
    }
  }

  day
}

fn Model.figure(self, show: Str, episode: Str, day: Int) -> Int? {
  for event in reverse @log {
    if event is :downloads(e)
        and e.show == show
        and e.episode == episode
        and e.date.day_number() == day {
      return e.count
    }

    if event is :recount(e)
        and e.show == show
        and e.episode == episode
        and e.day.day_number() == day {
      return e.count
    }
  }

  none
}

fn Model.is_read_properly(self, spot: Spot, day: Int) -> Bool {
  var spoiled_from: Int? = none, was_fixed = false
  for event in @log {
    if event is :faulty(e) and e.spot == spot and spoiled_from is none {
      spoiled_from = if was_fixed { e.date.day_number() } else { Int.min_value() }
    }

    if event is :fixed(e) and e.spot == spot {
      if spoiled_from is some(first) and first <= day < e.date.day_number() { return false }
      spoiled_from = none
      was_fixed = true
    }
  }

  not (spoiled_from is some(first) and first <= day)
}

fn paid_runs(promise: Promise) -> List<Run> {
  promise.paid_spots().map(paid => Run {
    spot: paid.spot,
    airs_by: paid.airs_by.day_number(),
    expected: paid.downloads,
    minimum: paid.minimum,
    is_paid: true,
    counts: true,
  })
}

fn total(promise: Promise) -> Int { paid_runs(promise).sum(run => run.expected) }

fn Model.runs(self, promise: Promise) -> List<Run> {
  var runs = paid_runs(promise)
  for at, event in @log {
    if event is :offered(e) and e.promise == promise.id {
      is_paid_show = paid_runs(promise).any(run => run.spot.show == e.spot.show)
      counts = is_paid_show and not @second_slots.has(at)
      runs.push(Run {
        spot: e.spot,
        airs_by: e.airs_by.day_number(),
        expected: e.downloads,
        counts,
      })
    }

    if event is :withdrawn(e) { runs.retain(run => run.spot != e.spot) }
    if event is :accepted(e) {
      for edit run in runs {
        if run.spot == e.spot { run.counts = true }
      }
    }
  }

  runs
}

fn Model.replacements(self, promise: Promise) -> List<Run> {
  var runs = @runs(promise)
  runs.split_off(paid_runs(promise).size)
}

// The deadline as the contract gives it, which nothing in the history may put off.
fn Model.latest_deadline(self, promise: Promise) -> Int {
  last = promise.paid_spots().map(paid => paid.airs_by).max() else panic("a promise has a spot")
  last.day_number() + @terms(promise).window_days + @terms(promise).make_good_days
}

// The days of a spot's window, before the deadline cuts it short.
fn Model.full_window(self, promise: Promise, run: Run) -> List<Int> {
  var first = @air_day(promise, run)
  if @released(run.spot.show, run.spot.episode) is some(day) and day < first { first = day }
  if run.is_paid and first > run.airs_by {
    while first + @terms(promise).window_days > @latest_deadline(promise) { first -= 1 }
  }

  List.filled_by(@terms(promise).window_days, n => first + n)
}

fn Model.shortfall_opens(self, promise: Promise) -> Int {
  days = paid_runs(promise).flat_map(run => @full_window(promise, run))
  (days.max() else panic("a paid window has a day")) + 1
}

fn Model.deadline(self, promise: Promise) -> Int {
  min(@shortfall_opens(promise) + @terms(promise).make_good_days, @latest_deadline(promise))
}

fn Model.window(self, promise: Promise, run: Run) -> List<Int> {
  deadline = @deadline(promise)
  @full_window(promise, run).filter(day => day < deadline)
}

fn Model.counted(self, promise: Promise, run: Run) -> Int {
  @window(promise, run)
    .filter(day => run.counts and @is_read_properly(run.spot, day))
    .sum(day => @figure(run.spot.show, run.spot.episode, day) else 0)
}

fn Model.is_open(self, promise: Promise, run: Run, on: Int) -> Bool {
  @window(promise, run).any(day => day >= on)
}

// This is before the window's first day, if the deadline leaves the spot no time.
fn Model.last_day(self, promise: Promise, run: Run) -> Int {
  min(@full_window(promise, run)[@terms(promise).window_days - 1], @deadline(promise) - 1)
}

fn Model.still_expected(self, promise: Promise, run: Run) -> Int {
  is_coming = if @released(run.spot.show, run.spot.episode) is none {
    @today < @air_day(promise, run) < @deadline(promise)
  } else {
    @is_read_properly(run.spot, @today)
  }

  if not (run.counts and is_coming and @is_open(promise, run, @today + 1)) { return 0 }
  max(0, run.expected - @counted(promise, run))
}

fn Model.has_used_attempts(self, promise: Promise) -> Bool {
  @terms(promise).max_replacements == @replacements(promise).count(run => run.counts)
}

fn Model.refund_day(self, promise: Promise) -> Int {
  for day in @shortfall_opens(promise)..@deadline(promise) {
    is_trying = @runs(promise).any(run => run.counts and day <= @last_day(promise, run))
    if @has_used_attempts(promise) and not is_trying { return day }
  }

  @deadline(promise)
}

fn Model.refunded(self, promise: Promise) -> Int {
  @log.sum(event => if event is :refunded(e) and e.promise == promise.id { e.downloads } else { 0 })
}

fn Model.waived(self, promise: Promise) -> Int {
  @log.sum(event => if event is :waived(e) and e.promise == promise.id { e.downloads } else { 0 })
}

// What each spot is credited with, if they've brought these downloads.
fn Model.credits(self, promise: Promise, brought: [Int]) -> List<Int> {
  paid = paid_runs(promise)
  var credits = List.filled(brought.size, 0), allowed = total(promise)
  for at, run in paid { allowed -= max(0, run.minimum - brought[at]) }

  // The three rounds, as each spot's position and what it has to give in that round.
  var turns = List<(Int, Int)>()
  for at, run in paid { turns.push((at, min(brought[at], run.expected))) }
  for at, run in paid { turns.push((at, max(0, brought[at] - run.expected))) }
  for at in paid.size..brought.size { turns.push((at, brought[at])) }

  room = total(promise) - @refunded(promise) - @waived(promise)
  for (at, downloads) in turns {
    limit = if at < paid.size { min(room, allowed) } else { room }
    credits[at] += min(downloads, limit - credits.sum())
  }

  credits
}

fn Model.credits_so_far(self, promise: Promise) -> List<Int> {
  @credits(promise, @runs(promise).map(run => @counted(promise, run)))
}

fn Model.outstanding(self, promise: Promise) -> Int {
  total(promise) - @refunded(promise) - @waived(promise) - @credits_so_far(promise).sum()
}

fn Model.on_its_way(self, promise: Promise) -> Int {
  hoped = @runs(promise).map(run => @counted(promise, run) + @still_expected(promise, run))
  @credits(promise, hoped).sum() - @credits_so_far(promise).sum()
}

fn Model.campaign(self, promise: Promise) -> Campaign? {
  spots = try promise.spots
  closed = paid_runs(promise).filter(run => not @is_open(promise, run, @today))
  Campaign {
    paid_spots: spots.size,
    closed: closed.size,
    below_minimum: closed.sum(run => max(0, run.minimum - @counted(promise, run))),
  }
}

fn Model.is_booked(self, spot: Spot) -> Bool {
  @promises().any(promise => @runs(promise).any(run => run.spot == spot))
}

fn Model.is_out(self, spot: Spot) -> Bool { @released(spot.show, spot.episode) is not none }

// The problems whose conditions hold.
fn those(conditions: [(Problem, Bool)]) -> List<Problem> {
  conditions.filter(((_, holds)) => holds).map(((problem, _)) => problem)
}

fn Model.promise(self, id: Str) -> Promise? { @promises().first_where(promise => promise.id == id) }

fn Model.replacement(self, promise: Promise, spot: Spot) -> Run? {
  @replacements(promise).first_where(run => run.spot == spot)
}

// All that's wrong with an event. The rules don't say which of several problems a refusal names.
fn Model.problems(self, event: Event) -> List<Problem> {
  today = event.date().day_number()
  if @log.last() is some(latest) and event.date() < latest.date() { return [:out_of_order] }

  match event {
    :released(e) => those([(:released_twice, @released(e.show, e.episode) is not none)])
    :postponed(e) => those([
      (:already_released, @released(e.show, e.episode) is not none),
      (:past_day, e.airs_by < e.date),
    ])
    :downloads(e) => those([
      (:not_released, @released(e.show, e.episode) is none),
      (:counted_twice, @figure(e.show, e.episode, today) is not none),
    ])
    :recount(e) => those([
      (
        :not_released,
        not (@released(e.show, e.episode) is some(day) and day <= e.day.day_number()),
      ),
      (:future_day, e.day > e.date),
    ])
    :faulty(e) =>
      those([(:not_booked, not @is_booked(e.spot)), (:not_released, not @is_out(e.spot))])
    :fixed(e) => those([
      (:not_released, not @is_out(e.spot)),
      (:not_faulty, @is_out(e.spot) and @is_read_properly(e.spot, today)),
    ])
    :offered(e) => {
      promise = @promise(e.promise) else return [:unknown_promise]
      those([
        (:spot_taken, @is_booked(e.spot)),
        (:no_attempts_left, @has_used_attempts(promise)),
        (:already_released, (@released(e.spot.show, e.spot.episode) else today) != today),
        (:air_date_passed, e.airs_by < e.date),
        (:airs_too_late, e.airs_by.day_number() >= @deadline(promise)),
      ])
    }
    :accepted(e) => {
      promise = @promise(e.promise) else return [:unknown_promise]
      run = @replacement(promise, e.spot) else return [:not_offered]
      those([(:no_attempts_left, not run.counts and @has_used_attempts(promise))])
    }
    :withdrawn(e) => {
      promise = @promise(e.promise) else return [:unknown_promise]
      run = @replacement(promise, e.spot) else return [:not_offered]
      those([
        (:already_released, @is_out(e.spot)),
        (:air_date_passed, run.counts and run.airs_by < today),
      ])
    }
    :refunded(e) | :waived(e) => {
      promise = @promise(e.promise) else return [:unknown_promise]
      those([
        (:not_outstanding, e.downloads > @outstanding(promise)),
        (:listed_twice, @log.has(event)),
      ])
    }
  }
}

// A spot's line of the report.
fn Model.line(self, promise: Promise, run: Run, credited: Int) -> SpotStanding {
  last = @last_day(promise, run)
  counted = @counted(promise, run)
  state: SpotState = if not run.counts {
    :not_accepted
  } else if @today > last {
    :closed
  } else if @is_out(run.spot) {
    if @is_read_properly(run.spot, @today) { :running } else { :faulty }
  } else if @today < @air_day(promise, run) < @deadline(promise) {
    :upcoming
  } else {
    :late
  }

  missing = @window(promise, run).count(day => {
    @released(run.spot.show, run.spot.episode) is some(released)
      and day >= released
      and @figure(run.spot.show, run.spot.episode, day) is none
  })

  SpotStanding {
    spot: run.spot,
    state,
    first_day: samples.day(@full_window(promise, run)[0]),
    last_day: samples.day(last),
    expected: run.expected,
    minimum: run.minimum,
    counted,
    credited,
    shortfall: if state is :closed and counted < run.expected {
      Shortfall { opened_on: samples.day(last + 1), downloads: run.expected - counted }
    } else {
      none
    },
    days_without_figure: if state is :closed and missing > 0 { missing } else { none },
  }
}

fn Model.check(self, promise: Promise, standing: Standing) {
  runs = @runs(promise)
  outstanding = @outstanding(promise)
  expect standing.promise == promise.id and standing.balance.promised == total(promise)
  expect standing.contract == @contract(promise).id
  expect standing.sponsor == @contract(promise).sponsor
  expect standing.balance.outstanding == outstanding
  expect standing.balance.refunded == @refunded(promise)
  expect standing.balance.waived == @waived(promise)
  expect standing.balance.on_its_way == @on_its_way(promise)
  expect standing.campaign == @campaign(promise)

  status: Status = if outstanding == 0 {
    :settled
  } else if @today >= @refund_day(promise) {
    :refund_due
  } else if @today >= @shortfall_opens(promise) {
    :short
  } else {
    :counting
  }

  expect standing.status == status
  expect (standing.refund is none) == (outstanding == 0)
  worth = (promise.price.units * @refunded(promise)).ceil_div(total(promise))
  expect standing.already_refunded.units == worth
  if standing.refund is some(refund) {
    in_all = (promise.price.units * (@refunded(promise) + outstanding)).ceil_div(total(promise))
    expect refund.amount.units == in_all - worth
    expect refund.due_on.day_number() == @refund_day(promise)
  }

  attempts = @replacements(promise).count(run => run.counts)
  expect standing.replacements_left
    == @terms(promise).max_replacements.map(limit => limit - attempts)
  expect standing.spots.size == runs.size
  for at, credited in @credits_so_far(promise) {
    expect standing.spots[at] == @line(promise, runs[at], credited)
  }
}

fn Model.check_all(self, standings: [Standing]) {
  promises = @promises()
  expect standings.size == promises.size
  for at, promise in promises { @check(promise, standings[at]) }
}

// The totals are compared with the report's own promises, which `Model.check` has been through.
fn check_totals(report: Report) {
  var sponsors = List<Text>()
  for standing in report.promises { sponsors.push_unique(standing.sponsor) }
  expect report.sponsors.map(total => total.sponsor) == sponsors

  for total in report.sponsors {
    own = report.promises.filter(standing => standing.sponsor == total.sponsor)
    expect total.balance.promised == own.sum(standing => standing.balance.promised)
    expect total.balance.delivered == own.sum(standing => standing.balance.delivered)
    expect total.balance.refunded == own.sum(standing => standing.balance.refunded)
    expect total.balance.waived == own.sum(standing => standing.balance.waived)
    expect total.balance.on_its_way == own.sum(standing => standing.balance.on_its_way)

    refunds = own.filter_map(standing => standing.refund)
    due = refunds.filter(refund => refund.due_on <= report.date)
    later = refunds.filter(refund => refund.due_on > report.date)
    expect total.refund_due.units == due.sum(refund => refund.amount.units)
    expect total.next_refund_on == later.map(refund => refund.due_on).min()
  }
}

// The text asks for a replacement just where the contract allows another.
fn Model.check_advice(self, report: Report) {
  var expected = List<Text>()
  for promise in @promises() {
    outstanding = @outstanding(promise)
    if outstanding == 0 or @today >= @refund_day(promise) { continue }

    coming = @on_its_way(promise)
    advice = if @has_used_attempts(promise) {
      "not covered. No more replacements are allowed."
    } else {
      "still to arrange."
    }

    rest = outstanding - coming
    expected.push("  {coming.with_commas()} on its way, {rest.with_commas()} {advice}")
  }

  text = statement.text(report)
  expect text.lines().filter(line => line.contains("on its way")).map(line => copy line) == expected
}

// Each spot with missing figures is named just above its table, if its promise has any outstanding.
fn check_missing_figures(report: Report) {
  blocks = statement.text(report).split_text("\n\n").list()[2..]
  for at, standing in report.promises {
    expected = standing.spots.filter_map(line => {
      days = try line.days_without_figure
      if standing.balance.outstanding == 0 { return none }
      "  {line.spot.show}/{line.spot.episode}/{line.spot.slot} has no figure for {days} of its days."
    })

    lines = blocks[at].lines().map(line => copy line)
    table_start = lines.size - standing.spots.size - 1
    expect lines[table_start - expected.size..table_start] == expected
    expect lines.count(line => line.contains("no figure")) == expected.size
  }
}

// Reports on any day, from the whole history with its days in any order.
fn Model.check_report(self, edit rng: random.Rng) {
  var days = List.filled_by(@today + 1, day => day)
  rng.shuffle(edit days)
  history = @log.sorted_by(event => days[event.date().day_number()])

  today = rng.below(@today + 10)
  date = samples.day(today)
  report = reports.report(Book { contracts: @contracts, history }, date)
  earlier = Model { ..self, log: @log.filter(event => event.date() <= date), today }
  expect report.date == date
  earlier.check_all(report.promises)
  earlier.check_advice(report)
  check_totals(report)
  check_missing_figures(report)
}

// Most events make sense only for a spot that's already booked, so most steps choose one of those.
fn Model.random_event(self, edit rng: random.Rng) -> Event {
  promises = @promises()
  promise = promises[rng.below(promises.size)]
  runs = @runs(promise)
  episode = "{rng.below(@today / 2 + 4)}"
  any_spot = Spot {
    show: ["crime", "food"][rng.below(2)],
    episode,
    slot: ["mid", "pre"][rng.below(2)],
  }

  spot = if rng.below(8) == 0 { any_spot } else { runs[rng.below(runs.size)].spot }
  count = 1 + rng.below(30)
  if rng.below(50) == 0 { return @stray_event(spot, edit rng) }
  if rng.below(25) == 0 and @repeated_event(edit rng) is some(event) { return event }

  match rng.below(20) {
    0..=3 => samples.released(@today, spot)
    4..=9 => samples.downloads(@today, spot, count - 1)
    10 => samples.recount(@today, spot, @today + 1 - rng.below(6), count)
    11 => samples.faulty(@today, spot)
    12 => samples.fixed(@today, spot)
    13..=15 => samples.offered(@today, any_spot, @today + rng.below(6) - 1, count, promise.id)
    16..=17 => samples.accepted(@today, spot, promise.id)
    18 => samples.withdrawn(@today, spot, promise.id)
    else => if rng.below(2) == 0 {
      samples.refunded(@today, count, promise.id)
    } else {
      samples.waived(@today, count, promise.id)
    }
  }
}

// Most are short, but some go past any deadline.
fn Model.random_postponement(self, edit rng: random.Rng) -> Event {
  spots = @promises().flat_map(promise => @runs(promise).map(run => run.spot))
  spot = if rng.below(4) == 0 {
    samples.crime("{rng.below(@today / 2 + 4)}")
  } else {
    spots[rng.below(spots.size)]
  }

  samples.postponed(@today, spot, @today + rng.below([6, 25][rng.below(2)]) - 1)
}

// One of the day's events again, as when two exports overlap.
fn Model.repeated_event(self, edit rng: random.Rng) -> Event? {
  todays = @log.filter(event => event.date().day_number() == @today)
  rng.choice(todays)
}

// An event that names no promise, or is dated before the latest one.
fn Model.stray_event(self, spot: Spot, edit rng: random.Rng) -> Event {
  if @log.last() is some(latest) and rng.below(2) == 0 {
    return samples.downloads(latest.date().day_number() - 1, spot, 1)
  }

  match rng.below(5) {
    0 => samples.offered(@today, spot, @today, 1, "nobody's")
    1 => samples.accepted(@today, spot, "nobody's")
    2 => samples.withdrawn(@today, spot, "nobody's")
    3 => samples.refunded(@today, 1, "nobody's")
    else => samples.waived(@today, 1, "nobody's")
  }
}

fn random_terms(edit rng: random.Rng) -> Terms {
  Terms {
    window_days: 1 + rng.below(5),
    make_good_days: rng.below(14),
    max_replacements: if rng.below(2) == 0 { none } else { rng.below(4) },
  }
}

// Up to three contracts share two to four promises, so one may have none. Sponsors may repeat.
fn random_contracts(edit rng: random.Rng) -> List<Contract> {
  var contracts = List<Contract>()
  for number in 0..=rng.below(3) {
    terms = random_terms(edit rng)
    sponsor = ["Acme", "Bolt"][rng.below(2)]
    contracts.push(Contract { id: "c{number}", sponsor, terms, promises: [] })
  }

  var places: List<(Text, Text)> = [
    ("crime", "mid"),
    ("crime", "pre"),
    ("food", "mid"),
    ("food", "pre"),
  ]
  rng.shuffle(edit places)
  for number, (show, slot) in places[..2 + rng.below(3)] {
    buyer = rng.below(contracts.size)
    contracts[buyer].promises.push(Promise {
      id: "p{number}",
      spot: Spot { show, episode: "{rng.below(2)}", slot },
      airs_by: samples.day(rng.below(5)),
      downloads: 1 + rng.below(150),
      price: Money.units(rng.below(1000)),
    })
  }

  contracts
}

// A campaign, and sometimes another promise or campaign beside it. With so few, most events are the
// campaign's. The windows are longer, so that several spots have time to count something.
fn random_contracts_with_campaign(edit rng: random.Rng) -> List<Contract> {
  var contract = Contract {
    ..samples.acme(),
    terms: Terms { ..random_terms(edit rng), window_days: 1 + rng.below(14) },
    promises: [random_campaign(0, edit rng)],
  }

  match rng.below(4) {
    0 => contract.promises.push(samples.promise())
    1 => contract.promises.push(random_campaign(1, edit rng))
    else => {}
  }

  [contract]
}

// It has up to four spots, in no order of date. They share episodes with other promises, but have a
// slot of their own. They're small, so that one often covers another.
fn random_campaign(number: Int, edit rng: random.Rng) -> Promise {
  var episodes: List<(Text, Text)> = [("crime", "0"), ("crime", "1"), ("crime", "2"), ("food", "1")]
  rng.shuffle(edit episodes)
  spots = episodes[..1 + rng.below(4)].map(((show, episode)) => {
    downloads = 1 + rng.below(15)
    PaidSpot {
      spot: Spot { show, episode, slot: "post{number}" },
      airs_by: samples.day(rng.below(10)),
      downloads,
      minimum: [0, rng.below(downloads + 1), downloads][rng.below(3)],
    }
  })

  Promise { id: "campaign{number}", spots, price: Money.units(rng.below(1000)) }
}

// The rules of a campaign that decided something in this standing.
fn campaign_rules_met(standing: Standing) -> List<Text> {
  campaign = standing.campaign else return []
  paid = standing.spots[..campaign.paid_spots]
  is_held_back = standing.balance.outstanding > 0 and paid.any(line => line.credited < line.counted)
  var met = List<Text>()
  if paid.any(line => line.credited > line.expected) { met.push("covered") }
  if is_held_back { met.push("held back") }
  if is_held_back and standing.spots[paid.size..].any(line => line.credited > 0) {
    met.push("made good")
  }

  met
}

// Records the event, or says why it was refused.
fn try_record(edit ledger: Ledger, event: Event) -> Problem? {
  ledger.record(event) catch problem { return problem }
  none
}

// Returns the names of the refusals, statuses, spots' states and campaigns' rules that it met.
fn check_random_history(
  contracts: [Contract],
  edit rng: random.Rng,
  postpones: Bool = false,
) -> Set<Text> {
  var ledger = Ledger.new(contracts), model = Model { contracts }, met = Set<Text>()
  for _ in 0..100 {
    if rng.below(5) == 0 { model.today += 1 }
    event = if postpones and rng.below(6) == 0 {
      model.random_postponement(edit rng)
    } else {
      model.random_event(edit rng)
    }

    problems = model.problems(event)
    if try_record(edit ledger, event) is some(problem) {
      expect problems.has(problem)
      met.add(problem.name)
    } else {
      expect problems.is_empty()
      model.record(event)
    }

    standings = ledger.standings(samples.day(model.today))
    model.check_all(standings)
    for standing in standings {
      met.add(standing.status.name)
      met.extend(campaign_rules_met(standing))
      for line in standing.spots { met.add(line.state.name) }
    }
  }

  for _ in 0..3 { model.check_report(edit rng) }
  met
}

// Some rules matter in only one history in hundreds, so each seed tries several.
test "the ledger agrees with the model after every event" (seed: u32) {
  set_time_limit(120s)
  var rng = random.new(seed)
  for _ in 0..40 {
    _ = check_random_history(random_contracts(edit rng), edit rng)
  }
}

test "random histories reach every status, every spot's state and every refusal of an event" {
  var rng = random.new(1), met = Set<Text>()
  for _ in 0..100 {
    met.add_all(check_random_history(random_contracts(edit rng), edit rng))
  }

  met.add_all(check_random_history(random_contracts(edit rng), edit rng, postpones: true))
  expect Status.all.all(status => met.has(status.name))
  expect SpotState.all.all(state => met.has(state.name))

  // These take a faulty contract or a huge number, and have examples of their own.
  expect Problem.all.filter(problem => not met.has(problem.name))
    == [:too_large, :too_far, :duplicate_promise, :same_episode]
}

test "a campaign agrees with the model after every event" (seed: u32) {
  set_time_limit(120s)
  var rng = random.new(seed)
  for _ in 0..20 {
    _ = check_random_history(random_contracts_with_campaign(edit rng), edit rng)
  }
}

test "random campaigns reach every status, and each way that one spot does or doesn't cover another" {
  var rng = random.new(1), met = Set<Text>()
  for _ in 0..100 {
    met.add_all(check_random_history(random_contracts_with_campaign(edit rng), edit rng))
  }

  expect Status.all.all(status => met.has(status.name))
  expect ["covered", "held back", "made good"].all(rule => met.has(rule))
}

test "promises and campaigns agree with the model when episodes are postponed" (seed: u32) {
  set_time_limit(120s)
  var rng = random.new(seed)
  for _ in 0..10 {
    _ = check_random_history(random_contracts(edit rng), edit rng, postpones: true)
    _ = check_random_history(random_contracts_with_campaign(edit rng), edit rng, postpones: true)
  }
}
