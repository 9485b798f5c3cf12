// What the network has promised its sponsors.
import json { Json }
import time { Date }
import ./balance { Count, Money, Positive }
import ./catalog { Name, Spot }

pub data Contract is Json { id: Name, sponsor: Name, terms: Terms, promises: List<Promise> }

pub data Terms is Json {
  window_days: Positive,  // How long a spot is counted for, including the day of its release.
  make_good_days: Count,  // How long after a shortfall opens its refund is due.
  max_replacements: Count? = none,  // Once this many have closed, what's outstanding is due.
}

// A paid spot, and the downloads that it's guaranteed to get.
pub data Promise is Json { id: Name, spot: Spot, airs_by: Date, downloads: Positive, price: Money }
