// What a history records. In JSON, the field "type" names the case.
import json { Json }
import time { Date }
import ./balance { Count }
import ./catalog { Name }

pub type Event = released(Release) | downloads(Downloads) | recount(Recount)

pub Event is Json { tag = :member("type") }

pub data Release { date: Date, show: Name, episode: Name }

// An episode's downloads on that one day.
pub data Downloads { date: Date, show: Name, episode: Name, count: Count }

// A new figure for the earlier `day`, which replaces any that was given before.
pub data Recount { date: Date, show: Name, episode: Name, day: Date, count: Count }

pub fn Event.date(self) -> Date {
  match self {
    :released(release) => release.date
    :downloads(downloads) => downloads.date
    :recount(recount) => recount.date
  }
}
