// What the network has promised its sponsors.
import json { Json }
import time { Date }
import ./balance { Count, Money, Positive }
import ./catalog { Name, Spot }
import ./problem { Subject }
import ./rules

pub data Contract is Json { id: Name, sponsor: Name, terms: Terms, promises: List<Promise> }

pub data Terms is Json {
  // How long a spot is counted for. That's from its release, or from the day that it's to air by if
  // the episode is later. The deadline may start a paid window sooner, or cut a replacement's
  // short.
  window_days: Positive,
  // How long after a promise's last paid window its deadline is. Postponements may use these up.
  make_good_days: Count,
  // How many replacements may count for each promise, or none for no limit. Once that many do, the
  // refund is due as soon as they and all of the paid spots have closed.
  max_replacements: Count? = none,
}

// Downloads that are guaranteed for a price. A promise has one paid spot, or else it's a campaign,
// which lists its `spots` and is for the sum of their downloads.
pub data Promise {
  id: Name,
  spot: Spot? = none,
  airs_by: Date? = none,
  downloads: Positive? = none,
  spots: PaidSpots? = none,
  price: Money,
}
  where spots is none or (spot is none and airs_by is none and downloads is none),
    "can't have a spot, airs_by or downloads as well as spots",
    spots is not none or (spot is not none and airs_by is not none and downloads is not none),
    "needs a spot, airs_by and downloads, or else spots"

pub Promise is Json { null_is_none = false }

pub type PaidSpots = List<PaidSpot> where it.size > 0, "can't be empty"

// A spot that a sponsor bought, and the downloads that are expected of it.
pub data PaidSpot is Json {
  spot: Spot,
  airs_by: Date,
  downloads: Positive,
  minimum: Count = 0,  // The other paid spots can't cover what it lacks of this.
} where minimum <= downloads, "its minimum can't be more than its downloads"

pub fn Promise.is_campaign(self) -> Bool { @spots is not none }

// The spots that were paid for, in whichever form they were given.
pub fn Promise.paid_spots(self) -> PaidSpots {
  claim result == rules.paid_spots(self)

  if @spots is some(spots) { return spots }
  (some(spot), some(airs_by), some(downloads)) = (@spot, @airs_by, @downloads) else {
    panic("a promise has one form or the other")
  }

  [PaidSpot { spot, airs_by, downloads }]
}

// Names one of the paid spots in a refusal.
internal fn Promise.subject_at(self, position: Size) -> Subject {
  if @is_campaign() { :paid_spot(@id, position) } else { :promise(@id) }
}
