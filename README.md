# Advertising Still Owed

A podcast network sells ads with a guaranteed number of downloads, and some episodes fall short. This
program tells the network what each sponsor is still owed, how much of that is on its way, and when a
refund is due. It's a library, with a small command that drives it.

- A **spot** is a place for one ad in an episode. It counts the episode's downloads for a set number of
  days, which are its **window**.
- A **promise** is a number of downloads that a sponsor bought for a price, on one or more paid spots.
- A **replacement** is a free spot that the network offers, to make good what a promise still lacks. It
  may fall short too.
- A promise's **deadline** comes a set number of days after its paid windows have ended. From that day
  on it's too late for a replacement, and whatever is still outstanding is due as a refund.

## A first report
The program reads a **book**, which has the network's contracts and a history of what happened. In this
one, demo/small.json, Acme bought 1,000 downloads and got 700, so it was offered a replacement for 200.

```json
{
  "contracts": [
    {"id": "spring", "sponsor": "Acme", "terms": {"window_days": 3, "make_good_days": 30},
     "promises": [
       {"id": "p1", "spot": {"show": "crime", "episode": "1", "slot": "mid"},
        "airs_by": "2027-03-01", "downloads": 1000, "price": 50.00}]}
  ],
  "history": [
    {"type": "released", "date": "2027-03-01", "show": "crime", "episode": "1"},
    {"type": "downloads", "date": "2027-03-01", "show": "crime", "episode": "1", "count": 500},
    {"type": "downloads", "date": "2027-03-02", "show": "crime", "episode": "1", "count": 150},
    {"type": "downloads", "date": "2027-03-03", "show": "crime", "episode": "1", "count": 50},
    {"type": "offered", "date": "2027-03-05", "promise": "p1", "airs_by": "2027-03-08",
     "spot": {"show": "crime", "episode": "2", "slot": "mid"}, "downloads": 200}
  ]
}
```

Run this in the project's folder, to see where things stand at the end of March 5. It takes a few
seconds the first time.

```sh
stet run -- demo/small.json 2027-03-05
```

```text
Advertising still owed at the end of 2027-03-05

Sponsor  Promised  Outstanding  On its way  Refund due  Next refund
Acme        1,000          300         200        0.00  2027-04-03

Acme, contract spring, promise p1: short
  1,000 promised = 700 delivered + 0 refunded + 0 waived + 300 outstanding
  200 on its way, 100 still to arrange.
  If no more arrive, a refund of 15.00 is due on 2027-04-03.
  Spot         From        Through     State     Expected  Counted  Credited  Short
  crime/1/mid  2027-03-01  2027-03-03  closed       1,000      700       700    300
  crime/2/mid  2027-03-08  2027-03-10  upcoming       200        0         0      -
```

Acme is still owed 300 downloads. The replacement is expected to bring 200 of them, and the network has
until the deadline, April 3, to find the rest. demo/book.json is a larger book, and demo/report.txt is
its report for 2027-02-15.

A report leaves out the events after its day. Add `--json` to get it as JSON, or give `-` for the book
to read standard input. The exit code is 1 for a mistake in the book, which is named, 2 for a wrong
command line or an unreadable file, and 3 if the output was lost.

For large books, `stet release -o out/owed` builds a faster command, out/owed, which takes the same
arguments. That takes a few minutes, since it runs the proofs and the tests first.

## The book
A spot is named by its `show`, `episode` and `slot`. Each spot in an episode gets all of its downloads.

A contract has an `id`, a `sponsor`, `terms` and `promises`. A promise has an `id` of its own, a
paid `spot`, the date that it `airs_by`, the `downloads` that are promised, and a `price`.

A **campaign** is one promise over several episodes. In place of `spot`, `airs_by` and `downloads` it
gives `spots`, a list of one or more paid spots on any shows, no two in one episode. Each has those
three fields, and may have a `minimum`, from 0 (the default) up to its `downloads`. Only a campaign's
spots can have one. The promise is for the sum of their downloads, at its one `price`. demo/book.json
has a campaign, whose report begins:

    Cedar Bank, contract cedar-q1, promise cedar-1: counting
      9,000 promised = 8,600 delivered + 0 refunded + 0 waived + 400 outstanding
      Campaign: 2 of 3 paid spots closed. They lack 400 of their minimums.

In JSON that's `campaign`, with `paid_spots` (how many), `closed` (how many of those) and
`below_minimum` (what the closed ones lack of their minimums, even if that's been made good).

These are a contract's terms:

| Term | Meaning |
|-|-|
| `window_days` | How many days a spot is counted for |
| `make_good_days` | How many days the deadline is after the day that follows the last paid window. A postponement may use them up |
| `max_replacements` | How many replacements may be tried for each promise, which are its **attempts**. Leave it out for no limit |

Each event has a `type` and a `date`. Events may be in any order, but those of one date are taken as
they're listed.

| Type | Other fields | Meaning |
|-|-|-|
| `released` | `show`, `episode` | The episode came out |
| `postponed` | `show`, `episode`, `airs_by` | It isn't out yet, and is now to air on that day, which can't be before `date`. A second one replaces the first |
| `downloads` | `show`, `episode`, `count` | Its downloads on that one day |
| `recount` | `show`, `episode`, `day`, `count` | A late or corrected figure for `day` |
| `faulty` | `spot` | The ad has been read wrongly since the release, or since this day if it had been fixed |
| `fixed` | `spot` | It's read properly from this day on |
| `offered` | `promise`, `spot`, `airs_by`, `downloads` | A free spot, and what it's expected to bring |
| `accepted` | `promise`, `spot` | The sponsor accepted the offer |
| `withdrawn` | `promise`, `spot` | The offer is off, and the spot is free again |
| `refunded`, `waived` | `promise`, `downloads` | That many are no longer owed |

A refund with the same `date`, `promise` and `downloads` as an earlier refund is refused, and so is such
a waiver after a waiver. Enter two real ones like that as one sum. A repeat under another date isn't
caught.

Date a later fault on the day that it began. If a fix never worked, date the fault on that fix's
date, and list it after the fix. If you use the library's `Ledger`, and it has taken later events, you
have to build it again for that.

## How it counts
- **A window** starts on the day of the release, or on `airs_by` if that's earlier. The day after it
  ends, a shortfall opens for what the spot was expected to bring and didn't.
- **A postponement** applies to every spot in its episode, paid or free, whenever it was booked,
  unless it comes too late for that spot's promise. A spot goes by the new date in place of its
  `airs_by`, unless its own is later. It needs no acceptance and uses no attempt. Whether an offer may
  be made or withdrawn still goes by its own `airs_by`.
- **A postponement comes too late for a promise** if it's dated on or after that promise's refund date.
  That's the day on which anything outstanding falls due, by the events before the postponement, even
  if nothing is outstanding. That promise's spots keep what earlier postponements gave them. The event
  is still taken, and applies to other promises.
- **Each promise has its own deadline.** It's never after that promise's latest paid `airs_by` +
  `window_days` + `make_good_days`, whatever is postponed, is late or never comes out. A paid window that
  would run past it starts `window_days` before it instead, even if the episode isn't out by then. So an
  episode that's postponed too far counts for only some days, or none.
- **A promise is counting** until all of its paid windows have ended, whichever ends last.
- **A faulty reading** is worth nothing. A spot's first fault goes back to the release, and one that
  follows a fix starts on its own date. Each lasts through the day before the next fix. A fault on a
  spot that's still faulty changes nothing.
- **An offer needs an acceptance** if none of its promise's paid spots is on its show. It also needs
  one if its sponsor, by exact name, already has a spot in that episode under any promise of any
  contract: a paid one, or any offer that hasn't been withdrawn. That's decided when it's offered, so
  withdrawing the other spot later doesn't change it. Paid spots never need one.
- **A replacement** counts unless it's waiting for an acceptance that it needs. It stops counting at the
  deadline, even if it was postponed or is still running.
- **Credit** goes in three rounds, until the promise is met: each paid spot up to its own `downloads`,
  as listed; then what the paid spots counted beyond that, as listed; then the replacements, as they
  were offered.
- **A minimum** holds credit back. The paid spots together get at most the total less what each still
  lacks of its minimum, whether it has aired yet or not. Only replacements, refunds and waivers can
  cover that lack.
- **An offer can be withdrawn** until its episode is out, unless it counts and its `airs_by` has
  passed. A paid spot can't be accepted or withdrawn.
- **A spot that counts** is upcoming until its episode is out. It's late instead once the day that it
  goes by has ended, or at once if that isn't before the deadline. When it's out it's running or faulty,
  and from the day after its window it's closed.
- **Missing figures** count as no downloads, so the report points them out. For a closed spot, the days
  of its window that have no figure, from its episode's release on, are `days_without_figure` in the
  JSON, if there are any. A 0 or a recount is a figure, and faulty days are treated alike.
  If its promise has anything outstanding, the text has a line for it just above the table.
- **On its way** is how much more would be delivered if the upcoming and running spots brought what's
  still expected of them, so it leaves out what a minimum would hold back. A report is of the end of a
  day, so a spot on its window's last day brings no more.
- **The replacements left** are `max_replacements` less those that count. The JSON gives them as
  `replacements_left`, unless there's no limit. With none left, the text says "200 not covered. No more
  replacements are allowed." in place of "200 still to arrange."
- **A refund** is due on the deadline. With no replacements left, it's due once every paid spot and
  every replacement that counts has closed. It's the outstanding share of the price, rounded up to a
  cent. After earlier refunds it may be a cent less, since their running total is what's rounded.

NOTES.md has the smaller rules.

## Limits to know
- A release or a postponement that misspells its episode is taken with no warning. The real episode's
  window doesn't move, so its downloads may count for nothing.
- A paid episode that comes out very early brings the deadline forward, and can leave a replacement
  that's already booked no time to count.
- An offer that's postponed past the deadline can still hold the last attempt, though it can no longer
  count. Once its own `airs_by` has passed, it can't be withdrawn to make room for another.
- The report for the eve of the deadline still says "still to arrange", though no offer that's dated
  after that day is taken.
- An acceptance after the deadline makes its spot's window count, and so can cancel a refund that was
  due.
- An event that's dated after the report's day is left out with no warning, even if its year was
  mistyped.

## The library
To use it in a new project, beside a copy of this one that's in a folder named `owed`:

```sh
stet new billing tool empty
cd billing
stet add ../owed net/owed
```

Put this in its src/main.stet:

```stet
import json
import time { Date }
import net/owed { Book, Ledger, Release }

const book_json = `
  {"contracts": [{"id": "c", "sponsor": "Acme", "terms": {"window_days": 14, "make_good_days": 30},
    "promises": [{"id": "p", "spot": {"show": "crime", "episode": "1", "slot": "mid"},
      "airs_by": "2027-03-01", "downloads": 1000, "price": 50.00}]}],
   "history": [
    {"type": "released", "date": "2027-03-01", "show": "crime", "episode": "1"},
    {"type": "downloads", "date": "2027-03-01", "show": "crime", "episode": "1", "count": 700}]}
  `

fn main() {
  book = json.decode_strict<Book>(book_json)
  today = Date.parse("2027-04-14") else panic("that's a date")

  for standing in owed.report(book, today).promises {
    Console.print("report: {standing.promise} has {standing.balance.outstanding} outstanding")
  }

  var ledger = Ledger.new(book.contracts)
  for event in book.history { ledger.record(event) }
  for standing in ledger.standings(today) {
    Console.print("ledger: {standing.promise} has {standing.balance.outstanding} outstanding")
  }

  again = Release { date: today, show: "crime", episode: "1" }
  ledger.record(:released(again)) catch problem { Console.print("refused: {problem}") }
}
```

`stet run` then prints:

```text
report: p has 300 outstanding
ledger: p has 300 outstanding
refused: the episode has already been released
```

`report(book, date)` takes the history in any order, and fails with a `Refusal` that names the promise or
event. A `Ledger` takes events one at a time, in order of date, and fails with a `Problem` for one that
it refuses. Both give a `Standing` for each promise, which has all that the JSON says of it. Neither
reads a file or the clock. owed.stet lists the types that a caller can use, so a book can be built in code
as well as read from JSON.

## What's proved, and what's tested
These guarantees are proved of every report that the library returns, whatever the book. They hold of a
`Ledger`'s standings too, though those have no totals for sponsors.

- **Nothing goes missing.** Each promise is reported once, and its delivered, refunded, waived and
  outstanding downloads add up to what was promised. The refunded and waived ones are exactly those that
  the history gives, and none that's listed twice is counted twice.
- **Only real downloads are credited, and only once.** A spot counts just the downloads in its window
  that had the ad read properly. It's credited to one promise, with no more than it counted.
- **A sponsor isn't given other listeners, or the same ones again, without its consent.** A replacement
  counts for nothing until it's accepted, if it's on a show that the promise didn't pay for, or in an
  episode where the sponsor had a spot when it was offered.
- **A hit doesn't excuse a miss.** What a campaign's spot lacks of its minimum stays outstanding until
  replacements, refunds or waivers cover it.
- **A refund can't be put off past what the contract allows.** Whatever is outstanding is due by the
  promise's latest paid `airs_by` + `window_days` + `make_good_days`, and no postponement changes a refund
  that's already due. A promise's refunds never come to more than its price.
- **The other figures follow the rules.** Each window, spot's state, shortfall, credit, amount on its way
  and refund is what "How it counts" gives, and each sponsor's total adds up its own promises.

It's also proved that an event which a `Ledger` refuses changes nothing, and that none takes a spot from
its promise once it has aired. The exact claims are worded in src/harm.stet (what must never happen to a
sponsor), src/rules.stet (the rules) and src/history.stet (what events say).

The proofs don't say that a good book is accepted. They say when a postponement, a withdrawal, a refund
or a waiver is taken, but the rest of this is only tested:

| What | How |
|-|-|
| Which other events are refused, and the reason for any refusal | Examples, and a slow model on random histories |
| That no spot is offered to a promise once a postponement has come too late for it | The same |
| The order of the sponsors, and when the text says that no more replacements are allowed, or that figures are missing | The same |
| Which contracts are refused, and the place that a refusal names | Examples |
| Reading a book, the text and JSON that are printed, and the exit codes | Examples, and damaged books |

Adding up an episode's downloads, and working out a promise's standing, are proved not to overflow.
Other overflow is checked at run time. `stet prove` runs the proofs, and `stet test --scripts` runs the
tests, which include both of this page's examples.

## Speed
A book of 300,000 promises and 3.8 million events (380 MB) took 3 seconds and 1.6 GB of memory. A book of
300 campaigns of 336 spots, each spot with a replacement, and a waiver every four weeks (test/daily.sh),
took 1.4 seconds, where the same spots as promises took 0.9. Postponing every tenth episode adds about
3%. Each refund or waiver goes through all of its promise's spots, so with a waiver for every spot those
campaigns take 11 seconds. A postponement goes through the spots of each promise in its episode, so one
campaign of 14,600 spots with every episode postponed took 1 second.
