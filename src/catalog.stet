// The episodes that have been released, with their daily downloads and their faulty readings.
import json { Json }
import time
import ./balance { Count }
import ./event { Event }
import ./history
import ./problem { Problem }

pub type Name = Text where not it.is_blank(), "can't be blank"

// A place for one ad in an episode. Each spot in an episode gets all of the episode's downloads.
pub data Spot is Json { show: Name, episode: Name, slot: Name }

// A date as a number of days since 1970, which is easier to count with.
pub type Day = time.DayNumber

data EpisodeKey { show: Text, episode: Text }

type Episode {
  released: Day,
  daily: Map<Day, Count> = Map(),
  total: Count = 0,  // Kept so that a figure is refused before any sum of `daily` could overflow.
  faults: Map<Text, Fault> = Map(),  // By slot.
}
  claim @total == @daily.values().sum()

// A reading is part of the recording, so a fault goes back to the release, whenever it's found.
type Fault = unfixed | fixed_on(Day)

pub type Catalog { episodes: Map<EpisodeKey, Episode> = Map() }

pub fn Catalog.new() -> Catalog { Catalog {} }

// The catalog has the releases, figures and faults that these events give, and no others.
pub spec fn Catalog.follows(self, events: [Event]) -> Bool {
  every spot: Spot {
    @release_day(spot) == history.release_day(events, spot)
      and @is_faulty(spot) == history.is_faulty(events, spot)
      and @has_had_fault(spot) == history.has_had_fault(events, spot)
      and every day: Day {
        @figure(spot, day) == history.figure(events, spot, day)
          and @is_read_properly(spot, day) == history.is_read_properly(events, spot, day)
      }
  }
}

pub fn Catalog.release(edit self, show: Str, episode: Str, day: Day) {
  claim if fails { identical(self, old self) }

  key = EpisodeKey { show, episode }
  if @episodes.has(key) { fail Problem.released_twice }
  @episodes[key] = Episode { released: day }
}

// Records a day's downloads. Only a recount may replace a figure, so that none is lost unnoticed.
pub fn Catalog.set_downloads(
  edit self,
  show: Str,
  episode: Str,
  day: Day,
  count: Count,
  is_recount: Bool = false,
) {
  claim if fails { identical(self, old self) }

  edit found = @episodes.get(EpisodeKey { show, episode }) else fail Problem.not_released
  if day < found.released { fail Problem.not_released }
  if found.daily.has(day) and not is_recount { fail Problem.counted_twice }
  other_days = found.total - (found.daily.get(day) else 0)
  found.total = other_days.checked_add(count) else fail Problem.too_large
  found.daily[day] = count
}

pub fn Catalog.mark_faulty(edit self, spot: Spot) {
  claim if fails { identical(self, old self) }

  edit episode = @episodes.get(key_of(spot)) else fail Problem.not_released
  episode.faults[spot.slot] = :unfixed
}

pub fn Catalog.mark_fixed(edit self, spot: Spot, day: Day) {
  claim if fails { identical(self, old self) }

  edit episode = @episodes.get(key_of(spot)) else fail Problem.not_released
  if episode.faults.get(spot.slot) != :unfixed { fail Problem.not_faulty }
  episode.faults[spot.slot] = :fixed_on(day)
}

pub fn Catalog.is_faulty(self, spot: Spot) -> Bool {
  @episodes.get(key_of(spot)) is some(episode) and episode.faults.get(spot.slot) == :unfixed
}

pub spec fn Catalog.has_had_fault(self, spot: Spot) -> Bool {
  @episodes.get(key_of(spot)) is some(episode) and episode.faults.has(spot.slot)
}

pub fn Catalog.release_day(self, spot: Spot) -> Day? { @episodes.get(key_of(spot))?.released }

// The downloads that the spot's episode had on that day.
pub spec fn Catalog.figure(self, spot: Spot, day: Int) -> Int {
  claim result >= 0

  episode = @episodes.get(key_of(spot)) else return 0
  episode.daily.get(day) else 0
}

pub spec fn Catalog.is_read_properly(self, spot: Spot, day: Int) -> Bool {
  episode = @episodes.get(key_of(spot)) else return true
  match episode.faults.get(spot.slot) {
    none => true
    some(:fixed_on(fixed)) => day >= fixed
    some(:unfixed) => false
  }
}

// The downloads from day `first` through day `last` that had the ad read properly, day by day.
pub spec fn Catalog.proper_downloads(self, spot: Spot, first: Int, last: Int) -> Int {
  range_list(first, last + 1).sum(day => {
    if @is_read_properly(spot, day) { @figure(spot, day) } else { 0 }
  })
}

// Adds up the downloads that had a proper reading of the spot, from day `first` through day `last`.
pub fn Catalog.downloads(self, spot: Spot, first: Day, last: Day) -> Count {
  claim result == @proper_downloads(spot, first, last)
  claim never panics

  episode = @episodes.get(key_of(spot)) else return 0
  from = match episode.faults.get(spot.slot) {
    none => first
    some(:fixed_on(day)) => max(first, day)
    some(:unfixed) => return 0
  }

  var sum = 0
  for day, count in episode.daily {
    invariant 0 <= sum <= episode.total - _rest.entry_list().sum(entry => entry.value)

    if from <= day <= last { sum += count }
  }

  prove sum == total_between(episode.daily, from, last)
  proof total_is_day_by_day(episode.daily, first, from, last)
  sum
}

spec fn total_between(daily: Map<Day, Count>, from: Int, last: Int) -> Int {
  daily.entry_list().sum(entry => if from <= entry.key <= last { entry.value } else { 0 })
}

// Going through the figures gives the same total as going through the days.
proof fn total_is_day_by_day(daily: Map<Day, Count>, first: Int, from: Int, last: Int) {
  require first <= from
  decreases last + 1 - first
  claim total_between(daily, from, last)
    == range_list(first, last + 1).sum(day => if day >= from { daily.get(day) else 0 } else { 0 })

  if last >= first { total_is_day_by_day(daily, first, from, last - 1) }
}

fn key_of(spot: Spot) -> EpisodeKey { EpisodeKey { show: spot.show, episode: spot.episode } }
