# Notes

## Open questions
None.

## Rules that must always hold
1. Delivered, refunded, waived and outstanding downloads add up to the promise, and none is negative.
2. A spot's downloads are credited to only one promise, in whole numbers, and never more of them
   than it had.
3. A replacement on a show that none of the promise's paid spots is on counts only if the sponsor
   accepted it.
4. Only downloads inside a spot's window, with the ad read properly, count.
5. However many replacements are tried, and however episodes are postponed, a refund for what's
   outstanding is due by its promise's own deadline. That's never after the promise's latest paid
   `airs_by` + `window_days` + `make_good_days`.
6. Nobody is refunded for downloads that aren't outstanding, or more than they paid.
7. An event that is refused changes nothing.
8. Nothing is said to be on its way unless a later day is left for it to arrive on.
9. A later fault never takes away downloads from before its own date.
10. No promise is credited from two spots in one episode, unless the sponsor accepted the one that was
    offered later.
11. A spot that has aired, or that counts and is overdue, is never taken from its promise.
12. What a paid spot lacks of its minimum stays outstanding until replacements, refunds or waivers
    cover it, however well the other paid spots do.
13. A campaign whose paid spots count its total between them, each with its minimum, owes nothing.
14. No refund is due on a campaign while one of its paid windows is still open or yet to start.
15. A postponement never makes a spot's window start earlier than it would have without any.
16. No spot's window starts after its episode's release, so postponing never loses an episode's first
    downloads.
17. The same refund or waiver, listed twice, is never counted twice.
18. Once a refund has fallen due, no postponement changes its date or its amount.
19. No sponsor is credited from a free spot in an episode where it already had a spot, unless it
    accepted that offer.

## Other rules
- The deadline is hard. A replacement that's still running stops counting there, even if it was
  postponed, and an episode that's late or never comes out doesn't move it. Only where an early release
  had brought a campaign's deadline forward can a postponement move it back, as far as rule 5 allows.
- A postponement that's dated before the refund date can reopen a closed spot. Its shortfall then goes,
  and replacements that were offered for it stay. It still applies if a later acceptance brings the
  refund date back to before it.
- A spot that's postponed to the deadline or later is late at once, and nothing of it is on its way.
- A refund or waiver is never undone. Downloads that turn up after it, and no longer fit in the
  promise, are credited to nobody.
- A refund or waiver for more than was outstanding is refused, and nothing is recorded as overpaid.
  If it's also a repeat, the refusal names the repeat.
- A replacement, a refund or a waiver names no paid spot, so it goes toward whatever a campaign's
  spots lack of their minimums, even if it was meant for another spot's shortfall.
- A promise that gives `spots` is a campaign even if it lists only one, and its line then says "of 1
  paid spots". Only a campaign's spots can have a minimum, and they needn't be in order of date.
- Downloads with a faulty reading are worth nothing. A sponsor who is content with part of them can
  waive that part.
- "On its way" is what's still expected, and isn't a forecast. It includes what a fixed fault cost, and
  10 of 1,000 with a day to go shows 990.
- A refund waits for a last replacement that an early paid episode or a postponement left no time,
  since that may still air early. Its spot is shown as late, with a window that ends before it starts.
- An offer that still needs its acceptance is never closed, so it never has `days_without_figure`.
- A second figure for a day is refused, unless it's a recount.
- A recount or a fault can reopen a settled promise. Its dates don't move, so the refund may then be
  due at once.
- A refund or a waiver may come before it's due. It's checked against what the events before it left
  outstanding, so list it after its own day's downloads. Give a figure that arrives after it as a
  recount, dated when it arrived.
- A replacement has to be offered by the day of its episode's release. Its `airs_by` can't be before
  the offer, and has to be before the deadline. It may be offered before a shortfall opens.
- A replacement may be credited with more than was expected of it, if the promise needs that.
- An acceptance that comes after the spot has aired makes its whole window count. If that uses the
  last attempt, the refund is due from the close of the windows, which may be before the acceptance.
- An offer that needs an acceptance holds its spot at once, but uses an attempt only when it's
  accepted. Once the attempts are used up, further offers and acceptances are refused.
- Withdrawing an offer that counts gives back its attempt.
- "Still to arrange" or "not covered" is what's outstanding and not on its way, even if that's 0.
- A spot's shortfall is measured against what was expected of that spot, and stays in the report after
  the promise is settled.
- Refunds are rounded as a running total, so one of them may be a cent below its own rounded share.
  All prices are in one currency, with two decimal places.
- Names and ids are compared exactly as they're spelled. An unknown field in a book is refused.
- A contract's id is only a label, so two may share one. A sponsor with no promises isn't reported.
- A book is refused if an episode's downloads, all the promises, or all the prices in cents add up to
  more than 2^63 - 1, or if a deadline could fall after the year 9999.
