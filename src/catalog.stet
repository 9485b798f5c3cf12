// The episodes that have been released, and their downloads on each day.
import json { Json }
import time
import ./balance { Count }
import ./problem { Problem }

pub type Name = Text where not it.is_blank(), "can't be blank"

// A place for one ad in an episode. Each spot in an episode gets all of the episode's downloads.
pub data Spot is Json { show: Name, episode: Name, slot: Name }

// A date as a number of days since 1970, which is easier to count with.
pub type Day = time.DayNumber

data EpisodeKey { show: Text, episode: Text }

type Episode {
  released: Day,
  daily: Map<Day, Count> = Map(),
  total: Count = 0,  // Kept so that a figure is refused before any sum of `daily` could overflow.
}

pub type Catalog { episodes: Map<EpisodeKey, Episode> = Map() }

pub fn Catalog.new() -> Catalog { Catalog {} }

pub fn Catalog.release(edit self, show: Str, episode: Str, day: Day) {
  claim if fails { identical(self, old self) }

  key = EpisodeKey { show, episode }
  if @episodes.has(key) { fail Problem.released_twice }
  @episodes[key] = Episode { released: day }
}

// Records a day's downloads. Only a recount may replace a figure, so that none is lost unnoticed.
pub fn Catalog.set_downloads(
  edit self,
  show: Str,
  episode: Str,
  day: Day,
  count: Count,
  is_recount: Bool = false,
) {
  claim if fails { identical(self, old self) }

  edit found = @episodes.get(EpisodeKey { show, episode }) else fail Problem.not_released
  if day < found.released { fail Problem.not_released }
  if found.daily.has(day) and not is_recount { fail Problem.counted_twice }
  other_days = found.total - (found.daily.get(day) else 0)
  found.total = other_days.checked_add(count) else fail Problem.too_large
  found.daily[day] = count
}

pub fn Catalog.release_day(self, spot: Spot) -> Day? { @episode_of(spot)?.released }

// Adds up the spot's downloads from the day `first` through the day `last`.
pub fn Catalog.downloads(self, spot: Spot, first: Day, last: Day) -> Count {
  episode = @episode_of(spot) else return 0
  var sum = 0
  for day, count in episode.daily {
    if first <= day <= last { sum += count }
  }

  sum
}

fn Catalog.episode_of(self, spot: Spot) -> read Episode? {
  @episodes.get(EpisodeKey { show: spot.show, episode: spot.episode })
}
