# Notes

## Rules that must always hold
1. Delivered, refunded, waived and outstanding downloads add up to the promise, and none is negative.
2. A spot's downloads are credited to only one promise, in whole numbers, and never more of them
   than it had.
3. A replacement counts only if the sponsor accepted it, when it's on a show that none of the promise's
   paid spots is on, or in an episode where the sponsor already had a spot under any promise.
4. Only downloads inside a spot's window, with the ad read properly, count. Only a spot's first fault
   takes away downloads from before its own date.
5. However many replacements are tried, and however episodes are postponed, a refund for what's
   outstanding is due by its promise's own deadline. That's never after the promise's latest paid
   `airs_by` + `window_days` + `make_good_days`. Once a refund has fallen due, no postponement changes
   its date or its amount.
6. No refund is due while one of its promise's paid windows is still open or yet to start.
7. Nobody is refunded for downloads that aren't outstanding, or more than they paid, and the same refund
   or waiver is never counted twice.
8. An event that is refused changes nothing.
9. Nothing is said to be on its way unless a later day is left for it to arrive on.
10. A spot that has aired, or that counts and is overdue, is never taken from its promise.
11. What a paid spot lacks of its minimum stays outstanding until replacements, refunds or waivers
    cover it, however well the other paid spots do. A campaign whose paid spots count its total between
    them, each with its minimum, owes nothing.
12. No window starts after its episode's release, or earlier than it would have with no postponement.

## Other rules
### The book
- Names and ids are compared exactly as they're spelled. An unknown field is refused.
- A contract's id is only a label, so two may share one. A sponsor with no promises isn't reported.
- A promise that gives `spots` is a campaign even if it lists only one. Its spots needn't be in order
  of date.
- A second figure for a day is refused, unless it's a recount.
- A book is refused if an episode's downloads, all the promises, or all the prices in cents add up to
  more than 2^63 - 1, or if a deadline could fall after the year 9999.

### Replacements
- A replacement has to be offered by the day of its episode's release. Its `airs_by` can't be before
  the offer, and has to be before the deadline. It may be offered before a shortfall opens.
- A replacement may be credited with more than was expected of it, if the promise needs that.
- An offer holds its spot at once, but uses an attempt only while it counts, so withdrawing it gives
  the attempt back. Once the attempts are used up, further offers and acceptances are refused.
- An offer that still needs its acceptance is never closed, so it never has `days_without_figure`.
- An acceptance that comes after the spot has aired makes its whole window count. If that uses the
  last attempt, the refund is due from the close of the windows, which may be before the acceptance.
- A refund waits for a last replacement that an early paid episode or a postponement left no time,
  since that may still air early. Its spot is shown as late, with a window that ends before it starts.

### Postponements
- A postponement moves a deadline only where an early release had brought a campaign's deadline
  forward, and then only as far back as rule 5 allows.
- A postponement that's dated before the refund date can reopen a closed spot. Its shortfall then goes,
  and replacements that were offered for it stay. It still applies if a later acceptance brings the
  refund date back to before it.

### Refunds and waivers
- A refund or a waiver may come before it's due. It's refused if it's for more than the events before
  it left outstanding, so list it after its own day's downloads. If it's also a repeat, the refusal
  names the repeat.
- A refund or a waiver is never undone. Give a figure that arrives after it as a recount, dated when it
  arrived. Downloads that no longer fit in the promise are credited to nobody, and nothing is shown as
  overpaid.
- A replacement, a refund or a waiver names no paid spot, so it goes toward whatever a campaign's
  spots lack of their minimums, even if it was meant for another spot's shortfall.
- A recount or a fault can reopen a settled promise. Its dates don't move, so the refund may then be
  due at once.
- All prices are in one currency, with two decimal places.

### The report
- "On its way" isn't a forecast. It includes what a fixed fault cost, and 10 of 1,000 with a day to go
  shows 990.
- "Still to arrange" or "not covered" is what's outstanding and not on its way, even if that's 0.
- A spot's shortfall stays in the report after the promise is settled.
