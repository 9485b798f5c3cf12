// What a history records. In JSON, the field "type" names the case.
import json { Json }
import time { Date }
import ./balance { Count, Positive }
import ./catalog { EpisodeKey, Name, Spot }

pub type Event =
  | released(Release)
  | postponed(Postponement)
  | downloads(Downloads)
  | recount(Recount)
  | faulty(Reading)
  | fixed(Reading)
  | offered(Offer)
  | accepted(Answer)
  | withdrawn(Answer)
  | refunded(WriteOff)
  | waived(WriteOff)

pub Event is Json { tag = :member("type") }

pub data Release { date: Date, show: Name, episode: Name }

// The day on which an episode is now to air, which replaces any that an earlier postponement gave.
pub data Postponement { date: Date, show: Name, episode: Name, airs_by: Date }

// An episode's downloads on that one day.
pub data Downloads { date: Date, show: Name, episode: Name, count: Count }

// A new figure for the earlier `day`, which replaces any that was given before.
pub data Recount { date: Date, show: Name, episode: Name, day: Date, count: Count }

// The day from which an ad is read wrongly, or properly again. A first fault goes back to the
// release, whatever its date.
pub data Reading { date: Date, spot: Spot }

// A free spot, which is expected to make good this many of the promise's downloads.
pub data Offer { date: Date, promise: Name, spot: Spot, airs_by: Date, downloads: Positive }

// It names the promise too, so that one sponsor's answer can't be taken for another's.
pub data Answer { date: Date, promise: Name, spot: Spot }

// Downloads that are no longer owed, though they weren't delivered.
pub data WriteOff { date: Date, promise: Name, downloads: Positive }

pub fn Event.date(self) -> Date {
  // These have a second date, but they're taken on the date that they happened.
  claim if self is :postponed(postponement) { result == postponement.date }
  claim if self is :recount(recount) { result == recount.date }
  claim if self is :offered(offer) { result == offer.date }

  match self {
    :released(release) => release.date
    :postponed(postponement) => postponement.date
    :downloads(downloads) => downloads.date
    :recount(recount) => recount.date
    :faulty(reading) | :fixed(reading) => reading.date
    :offered(offer) => offer.date
    :accepted(answer) | :withdrawn(answer) => answer.date
    :refunded(write_off) | :waived(write_off) => write_off.date
  }
}

internal fn Release.episode_key(self) -> EpisodeKey {
  EpisodeKey { show: @show, episode: @episode }
}

internal fn Postponement.episode_key(self) -> EpisodeKey {
  EpisodeKey { show: @show, episode: @episode }
}

internal fn Downloads.episode_key(self) -> EpisodeKey {
  EpisodeKey { show: @show, episode: @episode }
}

internal fn Recount.episode_key(self) -> EpisodeKey {
  EpisodeKey { show: @show, episode: @episode }
}
