# Advertising Still Owed

A library that folds a podcast network's contracts and history into what each sponsor is still owed.
It opens a shortfall when a spot's window closes, follows it through replacements that may fall short
themselves, and says what's on its way and when a refund is due. The command `owed` drives it.

    stet release -o out/owed
    out/owed demo/book.json 2027-02-15
    out/owed demo/book.json 2027-02-15 --json

That reports on the end of the given day, and leaves out later events. demo/report.txt has the whole
text, which includes:

    Acme Mattresses, contract acme-q1, promise acme-1: short
      10,000 promised = 9,100 delivered + 0 refunded + 0 waived + 900 outstanding
      700 on its way, 200 still to arrange.
      If no more arrive, a refund of 22.50 is due on 2027-03-19.
      cold-cases/41/mid has no figure for 12 of its days.
      cold-cases/44/mid has no figure for 13 of its days.
      Spot                 From        Through     State     Expected  Counted  Credited  Short
      cold-cases/41/mid    2027-01-04  2027-01-17  closed      10,000    7,000     7,000  3,000
      cold-cases/44/mid    2027-01-25  2027-02-07  closed       3,000    2,100     2,100    900
      night-kitchen/7/mid  2027-02-18  2027-03-03  upcoming       700        0         0      -

Give `-` for the book to read standard input. The exit code is 1 for a mistake in the book, which is
named, 2 for a wrong command line or an unreadable file, and 3 if the output was lost.

## The book
A book has `contracts` and a `history`, as demo/book.json shows. A **spot** is a `show`, an `episode`
and a `slot`, and it gets all of its episode's downloads.

A contract has an `id`, a `sponsor`, `terms` and `promises`. A promise has an `id` of its own, a
paid `spot`, the date that it `airs_by`, the `downloads` that are promised, and a `price`.

A **campaign** is one promise over several episodes. In place of `spot`, `airs_by` and `downloads` it
gives `spots`, a list of one or more paid spots on any shows, no two in one episode. Each has those
three fields, and may have a `minimum`, from 0 (the default) up to its `downloads`. The promise is for
the sum of their downloads, at its one `price`. The demo has one:

    Cedar Bank, contract cedar-q1, promise cedar-1: counting
      9,000 promised = 8,600 delivered + 0 refunded + 0 waived + 400 outstanding
      Campaign: 2 of 3 paid spots closed. They lack 400 of their minimums.

Its standing and JSON have `campaign`, with `paid_spots` (how many), `closed` (how many of those) and
`below_minimum` (what the closed ones lack of their minimums, even if that's been made good).

| Term | Meaning |
|-|-|
| `window_days` | How many days a spot is counted for |
| `make_good_days` | How many days the deadline is after the day that follows the last paid window. A postponement may use them up |
| `max_replacements` | How many replacements may be tried for each promise. Leave it out for no limit |

Each event has a `type` and a `date`. Events may be in any order, but those of one date are taken as
they're listed.

| Type | Other fields | Meaning |
|-|-|-|
| `released` | `show`, `episode` | The episode came out |
| `postponed` | `show`, `episode`, `airs_by` | It isn't out yet, and is now to air on that day, which can't be before `date`. A second one replaces the first |
| `downloads` | `show`, `episode`, `count` | Its downloads on that one day |
| `recount` | `show`, `episode`, `day`, `count` | A late or corrected figure for `day` |
| `faulty` | `spot` | The ad has been read wrongly since the release, or since this day if it had been fixed |
| `fixed` | `spot` | It's read properly from this day on |
| `offered` | `promise`, `spot`, `airs_by`, `downloads` | A free spot, and what it's expected to bring |
| `accepted` | `promise`, `spot` | The sponsor accepted the offer |
| `withdrawn` | `promise`, `spot` | The offer is off, and the spot is free again |
| `refunded`, `waived` | `promise`, `downloads` | That many are no longer owed |

A refund with the same `date`, `promise` and `downloads` as an earlier refund is refused, and so is such
a waiver after a waiver. Enter two real ones like that as one sum. A repeat under another date isn't
caught.

Date a later fault on the day that it began. If a fix never worked, date the fault on that fix's
date, and list it after the fix. A `Ledger` that has taken later events has to be built again for that.

## How it counts
- **A window** starts on the day of the release, or on `airs_by` if that's earlier. The day after it
  ends, a shortfall opens for what the spot was expected to bring and didn't.
- **A postponement** applies to every spot in its episode, paid or free, whenever it was booked,
  unless it comes too late for that spot's promise. A spot goes by the new date in place of its
  `airs_by`, unless its own is later. It needs no acceptance and uses no attempt. Whether an offer may
  be made or withdrawn still goes by its own `airs_by`.
- **A postponement comes too late for a promise** if it's dated on or after that promise's refund date.
  That's the day on which anything outstanding falls due, by the events before the postponement, even
  if nothing is outstanding. That promise's spots keep what earlier postponements gave them. The event
  is still taken, and applies to other promises.
- **Each promise has its own deadline.** It's never after that promise's latest paid `airs_by` +
  `window_days` + `make_good_days`, whatever is postponed. A paid window that would run past it starts
  `window_days` before it instead, even if the episode isn't out by then. So an episode that's postponed
  too far counts for only some days, or none.
- **A promise is counting** until all of its paid windows have ended, whichever ends last.
- **A faulty reading** is worth nothing. A spot's first fault goes back to the release, and one that
  follows a fix starts on its own date. Each lasts through the day before the next fix. A fault on a
  spot that's still faulty changes nothing.
- **An offer needs an acceptance** if none of its promise's paid spots is on its show. It also needs
  one if its sponsor, by exact name, already has a spot in that episode under any promise of any
  contract: a paid one, or any offer that hasn't been withdrawn. That's decided when it's offered, so
  withdrawing the other spot later doesn't change it. Paid spots never need one.
- **A replacement** counts unless it's waiting for an acceptance that it needs. Its window ends before
  the deadline.
- **Credit** goes in three rounds, until the promise is met: each paid spot up to its own `downloads`,
  as listed; then what the paid spots counted beyond that, as listed; then the replacements, as they
  were offered.
- **A minimum** holds credit back. The paid spots together get at most the total less what each still
  lacks of its minimum, whether it has aired yet or not. Only replacements, refunds and waivers can
  cover that lack.
- **An offer can be withdrawn** until its episode is out, unless it counts and its `airs_by` has
  passed. A paid spot can't be accepted or withdrawn.
- **A spot that counts** is upcoming until its episode is out. It's late instead once `airs_by` has
  ended, or if that's not before the deadline. When it's out it's running or faulty, and from the day
  after its window it's closed.
- **Missing figures** count as no downloads, so the report points them out. For a closed spot, the days
  of its window that have no figure, from its episode's release on, are `days_without_figure` in its
  standing and JSON, if there are any. A 0 or a recount is a figure, and faulty days are treated alike.
  If its promise has anything outstanding, the text has a line for it just above the table.
- **On its way** is how much more would be delivered if the upcoming and running spots brought what's
  still expected of them, so it leaves out what a minimum would hold back. A report is of the end of a
  day, so a spot on its window's last day brings no more.
- **The replacements left** are `max_replacements` less those that count. A standing and its JSON give
  them as `replacements_left`, unless there's no limit. With none left, the text says "200 not covered.
  No more replacements are allowed." in place of "200 still to arrange."
- **A refund** is due on the deadline. With no replacements left, it's due once every paid spot and
  every replacement that counts has closed. It's the outstanding share of the price, rounded up to a
  cent. After earlier refunds it may be a cent less, since their running total is what's rounded.

NOTES.md has the smaller rules.

## Limits to know
- A release or a postponement that misspells its episode is taken with no warning. The real episode's
  window doesn't move, so its downloads may count for nothing.
- A paid episode that comes out very early brings the deadline forward, and can leave a replacement
  that's already booked no time to count.
- An offer that's postponed past the deadline can still hold the last attempt, though it can no longer
  count. Once its own `airs_by` has passed, it can't be withdrawn to make room for another.
- The report for the eve of the deadline still says "still to arrange", though no offer that's dated
  after that day is taken.
- An acceptance after the deadline makes its spot's window count, and so can cancel a refund that was
  due.
- An event that's dated after the report's day is left out with no warning, even if its year was
  mistyped.

## The library
To use it in a new project, beside a copy of this one that's in a folder named `owed`:

```sh
stet new billing tool empty
cd billing
stet add ../owed net/owed
```

Put this in its src/main.stet:

```stet
import json
import time { Date }
import net/owed { Book, Ledger, Release }

const book_json = `
  {"contracts": [{"id": "c", "sponsor": "Acme", "terms": {"window_days": 14, "make_good_days": 30},
    "promises": [{"id": "p", "spot": {"show": "crime", "episode": "1", "slot": "mid"},
      "airs_by": "2027-03-01", "downloads": 1000, "price": 50.00}]}],
   "history": [
    {"type": "released", "date": "2027-03-01", "show": "crime", "episode": "1"},
    {"type": "downloads", "date": "2027-03-01", "show": "crime", "episode": "1", "count": 700}]}
  `

fn main() {
  book = json.decode_strict<Book>(book_json)
  today = Date.parse("2027-04-14") else panic("that's a date")

  for standing in owed.report(book, today).promises {
    Console.print("report: {standing.promise} has {standing.balance.outstanding} outstanding")
  }

  var ledger = Ledger.new(book.contracts)
  for event in book.history { ledger.record(event) }
  for standing in ledger.standings(today) {
    Console.print("ledger: {standing.promise} has {standing.balance.outstanding} outstanding")
  }

  again = Release { date: today, show: "crime", episode: "1" }
  ledger.record(:released(again)) catch problem { Console.print("refused: {problem}") }
}
```

`stet run` then prints:

```text
report: p has 300 outstanding
ledger: p has 300 outstanding
refused: the episode has already been released
```

`report(book, date)` takes the history in any order, and fails with a `Refusal` that names the promise or
event. A `Ledger` takes events one at a time, in order of date, and fails with a `Problem` for one that
it refuses. Neither reads a file or the clock. owed.stet lists the types that a caller can use, so a book
can be built in code as well as read from JSON.

## What's proved, and what's tested
These are proved of every report that `report` returns, against the book that it was given:
- Each promise of each contract is there once, on its contract's terms, as the events up to that day
  leave it. Those are taken by date, and then as they're listed.
- Delivered, refunded, waived and outstanding downloads are whole numbers, none negative, that add up
  to the promise.
- What's on its way is the amount that "How it counts" gives. If there's any, a whole day is left for
  it before the refund is due.
- A promise's spots are its paid ones, as listed, and then the offers that weren't withdrawn. Each has
  the window, the state and the shortfall that "How it counts" gives. It goes by its episode's latest
  postponement when it's booked, and then by each later one that's dated before the refund date.
- A spot has `days_without_figure` just if it's closed and has such days, and it's their number.
- No window starts after its episode's release, or earlier than it would have with no postponement.
- A spot counts exactly the downloads so far in its window that had the ad read properly, by each
  day's latest figure.
- An offer that needs an acceptance counts for nothing until it's accepted for that promise. So no
  promise is credited from two spots in an episode unless the later was accepted.
- If a sponsor is credited from a free spot that it didn't accept, it has no paid spot in that episode
  under any promise, and is credited from no other there that it didn't accept.
- No spot is credited twice, to one promise or to two, or with more than was counted for it. What's
  delivered is the sum of those credits, and each is what the three rounds and the minimums give.
- What the paid spots lack of their minimums stays outstanding until replacements, refunds or waivers
  cover it. If they count the total between them, each with its minimum, nothing is owed.
- No refund is due until every paid window has run for all of its `window_days`. A window can run
  before its episode is out, if that's late or is postponed too far for the deadline.
- A standing has `campaign` just if its promise gave `spots`, and its three numbers are as above.
- `replacements_left` is the number that "How it counts" gives, and is there just if there's a limit.
- A promise's refunded and waived downloads are exactly those of the refunds and waivers that name it.
  No refund or waiver among those events is there twice.
- Whatever is outstanding has a refund, with the date and the amount that "How it counts" gives. That
  date is never after the promise's latest paid `airs_by` + `window_days` + `make_good_days`, and the
  status agrees with it.
- Each sponsor with a promise has one total, which adds up its own promises and the refunds that are
  due, and has the date of its next refund.

The same holds of a `Ledger`'s standings, against the events that it has taken, though it has no
sponsors' totals. These are proved of the ledger too:
- A refund or waiver is taken if it's in order of date, isn't a repeat and its promise has that many
  outstanding, and is refused otherwise. A promise's refunds, made and due, never come to more than its
  price.
- A withdrawal is taken if it's in order of date and "How it counts" allows it, and is refused
  otherwise.
- A postponement is taken if it's in order of date, its episode isn't out and its `airs_by` isn't
  before its own date, and is refused otherwise. If a refund is due on that date, it's still due
  afterward, since the same day and for the same amount.
- No event takes a spot from its promise once it's out, or once it counts and its own `airs_by` has
  passed. None books one in an episode that came out on an earlier day. No more replacements count
  than the contract allows.
- Only a recount changes downloads that were given, only a fault spoils a day that was read properly,
  and nothing moves a release. Only a spot's first fault spoils a day before its own date.
- It gives standings for the day of its latest event or any later one, and refuses an earlier day.
- An event that's refused leaves the ledger as it was.

The claims' terms are in src/rules.stet (the rules), src/history.stet (what events say) and
src/harm.stet (what must never happen to a sponsor).

The proofs stop there, and don't say that a good book is accepted. These are only tested:

| What | How |
|-|-|
| Which other events are refused, and the reason for any refusal | Examples, and a slow model on random histories |
| That no spot is offered to a promise once a postponement has come too late for it | The same |
| The order of the sponsors, and when the text says that no more replacements are allowed, or that figures are missing | The same |
| Which contracts are refused, and the place that a refusal names | Examples |
| Reading a book, the text and JSON that are printed, and the exit codes | Examples, and damaged books |

Adding up an episode's downloads, and working out a promise's standing, are proved not to overflow.
Other overflow is checked at run time.

A book of 300,000 promises and 3.8 million events (380 MB) took 3 seconds and 1.6 GB of memory. 300
campaigns of 336 spots, each spot with a replacement, and a waiver every four weeks (test/daily.sh),
took 1.4 seconds, where the same spots as promises took 0.9. Postponing every tenth episode adds about
3%. Each refund or waiver goes through all of its promise's spots, so with a waiver for every spot those
campaigns take 11 seconds. A postponement goes through the spots of each promise in its episode, so one
campaign of 14,600 spots with every episode postponed took 1 second.
