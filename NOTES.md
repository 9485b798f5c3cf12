# Notes

## Open questions
SPEC.md is a brief, so these are decided here, and the owner may want them otherwise.

- **When does a refund become due?** A contract gives a number of days to make a shortfall good,
  counted from the close of the paid spot's window. It may also limit the number of replacements.
  The refund is due when either runs out. A replacement that is still running at the deadline stops
  counting there, since otherwise the network could put a refund off for ever.
- **What is a faulty reading worth?** Nothing, from the episode's release until the day that it's
  fixed. A sponsor who is content with part of it can waive that part.
- **What if an episode is late, or never comes out?** Its window starts on the agreed day anyway, so
  the shortfall and the refund aren't delayed.
- **What if downloads turn up after a refund or a waiver?** The refund or waiver stands, and the
  downloads that no longer fit in the promise are credited to nobody.

## Rules that must always hold
1. Delivered, refunded, waived and outstanding downloads add up to the promise, and none is negative.
2. A spot's downloads are credited to only one promise, in whole numbers, and never more of them
   than it had.
3. A replacement on another show counts only if the sponsor accepted it.
4. Only downloads inside a spot's window, with the ad read properly, count.
5. However many replacements are tried, a refund for what's outstanding is due by the contract's
   deadline.
6. Nobody is refunded for downloads that aren't outstanding, or more than they paid.
7. An event that is refused changes nothing.
