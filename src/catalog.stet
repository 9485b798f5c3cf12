// The episodes that have been released, with their daily downloads and their faulty readings.
import json { Json }
import time
import ./balance { Count }
import ./event { Event }
import ./harm
import ./history
import ./problem { Problem }

pub type Name = Text where not it.is_blank(), "can't be blank"

// A place for one ad in an episode. Each spot in an episode gets all of the episode's downloads.
pub data Spot is Json { show: Name, episode: Name, slot: Name }

// Names an episode. Spots and events give its two parts as fields, as a book does, and each has an
// `episode_key` that puts them together.
pub data EpisodeKey { show: Text, episode: Text }

internal fn Spot.episode_key(self) -> EpisodeKey { EpisodeKey { show: @show, episode: @episode } }

// This copies no names, where comparing `episode_key()` would.
internal fn Spot.is_in(self, key: EpisodeKey) -> Bool {
  @episode == key.episode and @show == key.show
}

// A date as a number of days since 1970, which is easier to count with.
pub type Day = time.DayNumber

type Episode {
  released: Day,
  daily: Map<Day, Count> = Map(),
  total: Count = 0,  // Kept so that a figure is refused before any sum of `daily` could overflow.
  faults: Map<Text, Faults> = Map(),  // By slot, for those that have had any.
}
  claim @total == @daily.values().sum()

// A reading is part of the recording, so its first fault goes back to the release, whenever it's
// found. These are the fixes and the faults since.
type Faults { changes: List<Change> = [] }
  claim every j, later in @changes {
    every earlier in @changes[..j] { earlier.day <= later.day }
  }

// From this day on the ad is read properly, or wrongly again.
data Change { day: Day, is_fix: Bool }

fn Faults.add(edit self, change: Change) {
  require @changes.last() is not some(last) or last.day <= change.day

  @changes.push(change)
}

fn Faults.is_fixed(self) -> Bool { @changes.last()?.is_fix else false }

fn Faults.is_fixed_on(self, day: Day) -> Bool {
  claim result == is_fixed_by(@changes, day)

  so_far = @changes.partition_point(change => change.day <= day)
  so_far > 0 and @changes[so_far - 1].is_fix
}

// The latest change by the end of that day is a fix.
spec fn is_fixed_by(changes: [Change], day: Int) -> Bool {
  last = changes.last() else return false
  if last.day <= day { last.is_fix } else { is_fixed_by(changes[..changes.size - 1], day) }
}

pub type Catalog { episodes: Map<EpisodeKey, Episode> = Map() }

pub fn Catalog.new() -> Catalog { Catalog {} }

// The catalog has just the releases, figures and faults that these events give.
pub spec fn Catalog.follows(self, events: [Event]) -> Bool {
  opaque
  @follows_episodes(events) and @follows_readings(events)
}

spec fn Catalog.follows_episodes(self, events: [Event]) -> Bool {
  every key: EpisodeKey {
    @release_day(key) == history.release_day(events, key) and every day: Day {
      @figure(key, day) == history.figure(events, key, day)
        and @has_figure(key, day) == history.has_figure(events, key, day)
    }
  }
}

spec fn Catalog.follows_readings(self, events: [Event]) -> Bool {
  every spot: Spot {
    @is_faulty(spot) == history.is_faulty(events, spot)
      and @has_had_fault(spot) == history.has_had_fault(events, spot)
      and every day: Day {
        @is_read_properly(spot, day) == history.is_read_properly(events, spot, day)
      }
  }
}

// Takes a release, a figure or a reading, which is dated today.
pub fn Catalog.record(edit self, event: Event, today: Day) {
  proved require is_for_catalog(event) and today == event.date().day_number()
  claim if fails { identical(self, old self) }
  claim if succeeds {
    every earlier: List<Event> {
      if (old self).follows(earlier) { @follows(earlier + [event]) }
    }
  }

  claim if succeeds { harm.overwrites_nothing(event, old self) }
  claim harm.spares_earlier_days(event, old self, self)

  match event {
    :released(release) => @release(release.episode_key(), today)
    :downloads(figure) => @set_downloads(figure.episode_key(), today, figure.count)
    :recount(figure) => {
      day = figure.day.day_number()
      if day > today { fail Problem.future_day }
      @set_downloads(figure.episode_key(), day, figure.count, is_recount: true)
    }
    :faulty(reading) => @mark_faulty(reading.spot, today)
    :fixed(reading) => @mark_fixed(reading.spot, today)
    else => never
  }

  // Taking the episodes and the readings apart, one type of event at a time, keeps the proof short.
  prove every earlier: List<Event> {
    if (old self).follows_episodes(earlier) { @follows_episodes(earlier + [event]) }
  } by {
    cases event
  }

  prove every earlier: List<Event> {
    if (old self).follows_readings(earlier) { @follows_readings(earlier + [event]) }
  } by {
    cases event
  }
}

pub spec fn is_for_catalog(event: Event) -> Bool {
  event is :released(_) | :downloads(_) | :recount(_) | :faulty(_) | :fixed(_)
}

pub proof fn other_events_change_nothing(catalog: Catalog, event: Event) {
  claim every earlier: List<Event> {
    if not is_for_catalog(event) and catalog.follows(earlier) { catalog.follows(earlier + [event]) }
  }
}

fn Catalog.release(edit self, take key: EpisodeKey, day: Day) {
  claim if fails { identical(self, old self) }

  if @episodes.has(key) { fail Problem.released_twice }
  @episodes[key] = Episode { released: day }
}

// Records a day's downloads. Only a recount may replace a figure, so that none is lost unnoticed.
fn Catalog.set_downloads(
  edit self,
  key: EpisodeKey,
  day: Day,
  count: Count,
  is_recount: Bool = false,
) {
  claim if fails { identical(self, old self) }

  edit found = @episodes.get(key) else fail Problem.not_released
  if day < found.released { fail Problem.not_released }
  if found.daily.has(day) and not is_recount { fail Problem.counted_twice }
  other_days = found.total - (found.daily.get(day) else 0)
  found.total = other_days.checked_add(count) else fail Problem.too_large
  found.daily[day] = count
}

fn Catalog.mark_faulty(edit self, spot: Spot, day: Day) {
  claim if fails { identical(self, old self) }

  edit episode = @episodes.get(spot.episode_key()) else fail Problem.not_released
  edit faults = episode.faults.get_or_insert(spot.slot, Faults {})
  if faults.is_fixed() { faults.add(Change { day, is_fix: false }) }
}

fn Catalog.mark_fixed(edit self, spot: Spot, day: Day) {
  claim if fails { identical(self, old self) }

  edit episode = @episodes.get(spot.episode_key()) else fail Problem.not_released
  edit faults = episode.faults.get(spot.slot) else fail Problem.not_faulty
  if faults.is_fixed() { fail Problem.not_faulty }
  faults.add(Change { day, is_fix: true })
}

pub fn Catalog.is_faulty(self, spot: Spot) -> Bool {
  episode = @episodes.get(spot.episode_key()) else return false
  episode.faults.get(spot.slot) is some(faults) and not faults.is_fixed()
}

pub spec fn Catalog.has_had_fault(self, spot: Spot) -> Bool {
  @episodes.get(spot.episode_key()) is some(episode) and episode.faults.has(spot.slot)
}

pub spec fn Catalog.awaits_first_fix(self, spot: Spot) -> Bool {
  episode = @episodes.get(spot.episode_key()) else return false
  episode.faults.get(spot.slot) is some(faults) and faults.changes.is_empty()
}

pub fn Catalog.release_day(self, key: EpisodeKey) -> Day? { @episodes.get(key)?.released }

// The downloads that the episode had on that day.
pub spec fn Catalog.figure(self, key: EpisodeKey, day: Int) -> Int {
  claim result >= 0

  episode = @episodes.get(key) else return 0
  episode.daily.get(day) else 0
}

pub spec fn Catalog.has_figure(self, key: EpisodeKey, day: Int) -> Bool {
  @episodes.get(key) is some(episode) and episode.daily.has(day)
}

pub spec fn Catalog.is_read_properly(self, spot: Spot, day: Int) -> Bool {
  episode = @episodes.get(spot.episode_key()) else return true
  faults = episode.faults.get(spot.slot) else return true
  is_fixed_by(faults.changes, day)
}

// The downloads from day `first` through day `last` that had the ad read properly, day by day.
pub spec fn Catalog.proper_downloads(self, spot: Spot, first: Int, last: Int) -> Int {
  range_list(first, last + 1).sum(day => {
    if @is_read_properly(spot, day) { @figure(spot.episode_key(), day) } else { 0 }
  })
}

// Adds up the downloads that had a proper reading of the spot, from day `first` through day `last`.
pub fn Catalog.downloads(self, spot: Spot, first: Day, last: Day) -> Count {
  claim result == @proper_downloads(spot, first, last)
  claim if @awaits_first_fix(spot) { result == 0 }
  claim never panics

  episode = @episodes.get(spot.episode_key()) else return 0
  faults = episode.faults.get(spot.slot)
  var sum = 0
  for day, count in episode.daily {
    invariant 0 <= sum <= episode.total - _rest.entry_list().sum(entry => entry.value)

    if first <= day <= last and (faults?.is_fixed_on(day) else true) { sum += count }
  }

  prove sum == @total_between(episode.daily, spot, first, last)
  proof total_is_day_by_day(self, episode.daily, spot, first, last)
  sum
}

spec fn Catalog.total_between(
  self,
  daily: Map<Day, Count>,
  spot: Spot,
  first: Int,
  last: Int,
) -> Int {
  daily.entry_list().sum(entry => {
    if first <= entry.key <= last and @is_read_properly(spot, entry.key) { entry.value } else { 0 }
  })
}

// Going through the figures gives the same total as going through the days.
proof fn total_is_day_by_day(
  catalog: Catalog,
  daily: Map<Day, Count>,
  spot: Spot,
  first: Int,
  last: Int,
) {
  decreases last + 1 - first
  claim catalog.total_between(daily, spot, first, last)
    == range_list(first, last + 1)
      .sum(day => if catalog.is_read_properly(spot, day) { daily.get(day) else 0 } else { 0 })

  if last >= first { total_is_day_by_day(catalog, daily, spot, first, last - 1) }
}

// How many days from `first` through `last` the episode was out on and has no figure for, day by
// day.
pub spec fn Catalog.missing_days(self, key: EpisodeKey, first: Int, last: Int) -> Int {
  released = @release_day(key) else return 0
  range_list(max(first, released), last + 1).count(day => not @has_figure(key, day))
}

// This goes through the figures and not the days, since a window can be very long.
pub fn Catalog.days_without_figure(self, key: EpisodeKey, first: Day, last: Day) -> Count {
  claim result == @missing_days(key, first, last)
  claim never panics

  episode = @episodes.get(key) else return 0
  start = max(first, episode.released)
  proof days_have_a_figure_or_not(episode.daily, start, last)
  max(last + 1 - start, 0) - episode.daily.count((day, _) => start <= day <= last)
}

proof fn days_have_a_figure_or_not(daily: Map<Day, Count>, first: Int, last: Int) {
  decreases last + 1 - first
  claim daily.entry_list().count(entry => first <= entry.key <= last)
      + range_list(first, last + 1).count(day => not daily.has(day))
    == max(last + 1 - first, 0)

  if last >= first { days_have_a_figure_or_not(daily, first, last - 1) }
}
