// Where a promise and each of its spots stand at the end of a day.
import json { Json }
import time { Date }
import ./balance { Balance, Count, Money, Positive }
import ./catalog { Spot }

pub data Standing is Json {
  promise: Text,
  contract: Text,
  sponsor: Text,
  status: Status,
  balance: Balance,
  already_refunded: Money,
  refund: Refund?,            // None if nothing is outstanding.
  replacements_left: Count?,  // None if the contract has no limit.
  campaign: Campaign?,        // None unless the promise was given as a list of spots.
  spots: List<SpotStanding>,  // The paid spots as given, and then the replacements as offered.
}

pub type Status =
  | counting  // A paid spot's window hasn't closed.
  | short     // They all have, and there's still time to make the shortfall good.
  | refund_due
  | settled  // Nothing is outstanding.

// The refund that the sponsor can claim from `due_on`, if nothing more is delivered.
pub data Refund is Json { due_on: Date, amount: Money }

// How a campaign's paid spots have done.
pub data Campaign is Json {
  paid_spots: Count,
  closed: Count,
  // What the closed ones lack of their minimums, even if it's been made good.
  below_minimum: Count,
}

pub data SpotStanding {
  spot: Spot,
  state: SpotState,
  first_day: Date,
  last_day: Date,
  expected: Count,
  minimum: Count = 0,  // Only a campaign's paid spots have one.
  counted: Count,
  // Less than `counted` if the promise didn't need them, or a minimum held some back.
  credited: Count,
  shortfall: Shortfall?,
  // Once it has closed, the days of its window, from the release on, that have no figure, if any
  // do.
  days_without_figure: Positive? = none,
}

pub SpotStanding is Json { skip minimum }

pub table SpotState | is_on_its_way: Bool {
  not_accepted      | false
  upcoming          | true
  late              | false
  running           | true
  faulty            | false
  closed            | false
}

// What a spot's window closed without, of the downloads that were expected of it.
pub data Shortfall is Json { opened_on: Date, downloads: Count }
