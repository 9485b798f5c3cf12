# Reviews

## 2027-01-09, after postponements
I found one answer that README.md ruled out, and no panic, lost data or amounts that don't add up.
The first question for the owner matters more than that bug.

Unless they say otherwise, the cases have a 14-day window, 30 days to make good, no limit on
replacements, and one promise of 10,000 downloads for 50.00, on crime/1/mid by March 1, 2027.

### What I tried
- 5,000 random books with every type of event, against a new model of the rules that takes each
  promise's deadline by itself. All 40,000 JSON reports agreed, and 20,000 bad events were each refused
  and named.
- A book cut short at every byte, repeated and unknown fields, odd numbers and dates, control
  characters in names, a report piped back in, the years 0 and 9999, and the largest counts and prices.
- The scripts in test/, the demo, and one campaign of up to 14,600 spots. README.md's library example
  compiles.

### Bugs
1. **The deadline goes by the promise, where README.md and NOTES.md said the contract.**
   - Input: the contract has a second promise, on crime/9/mid by June 1. On February 26, crime/1 is
     postponed to April 14. It's released that day with 12,000 downloads. Report on April 28.
   - Right answer, by README.md as it stood: the window is April 14 through 27, and the first promise
     is settled. A window was held back only by "the latest paid `airs_by` in the contract +
     `window_days` + `make_good_days`", which is July 15.
   - The program gives March 31 through April 13, 0 delivered, and "A refund of 50.00 has been due
     since 2027-04-14", just as it does without the second promise.
   - The words may be what's wrong, since the claims go by the promise too. README.md is corrected to
     say what the program does. NOTES.md's rule 5 still says "in the contract".

### For the owner to decide
README.md or NOTES.md names each of these, and each could hurt a user.

1. **The ticket's own trial can still end in a full refund** (NOTES.md's open question). With
   `make_good_days` of 0, postpone crime/1 by 15 days to March 16, and release it then with 12,000
   downloads. The window stays March 1 through 14, nothing is credited, and 50.00 is due. The ticket
   asks for March 16 through 29, which would settle it. With 30 days to make good, the same happens
   from a new date of April 14. Postponed to April 10, with 4,000 that day and 6,000 on April 15, it's
   credited 4,000, and 30.00 is due. The postponement is taken each time, with no warning.
2. **A postponement can use up all the time to make good.** Postponed to March 31 and released with
   7,000, the spot's shortfall and its refund both come on April 14, and an offer that day is refused.
3. **A postponement can put off a refund that's already due, without consent, for an episode that can
   no longer count.** With `max_replacements` of 0 and no release, 50.00 is due from March 15. On
   March 21, postpone crime/1 to 2028: nothing is due until April 14. Dated May 21 instead, the
   postponement changes "due since 2027-03-15" to "due since 2027-04-14". Postponing a last
   replacement past the deadline also makes the refund wait.
4. **A misspelled postponement is taken, and does nothing.** The ticket allows episodes with no spots.
   Postpone crime/01 to March 16, release crime/1 then with 12,000, and the whole 50.00 falls due. A
   figure dated 2072 for 2027 is left out as quietly.
5. **An overpaid refund isn't shown.** Of 1,000 promised, 700 come and 300 are refunded. A recount then
   gives 1,000. The promise is settled, and only the spot's line (1,000 counted, 700 credited) hints
   that 15.00 was paid for downloads that came.
6. **A first fault takes the whole window, however late it began.** 1,000 promised and delivered in
   March, with a fault and its fix on September 1, become 0 delivered and 50.00 due since April 14.
7. **"On its way" can reassure too much.** Postponed to April 13, the last day of its window, the spot
   shows "10,000 on its way, 0 still to arrange" on April 12.
8. **Many waivers on one large campaign are slow.** With a replacement and a waiver for each spot, a
   year of 20 daily shows took 8 seconds, and of 40 shows 34. The 40 took 0.2 as separate promises.

## 2027-01-09, a second look
I found no wrong answer, panic or lost data. The one bug is that no other project can use the library.
The cases of the review above weren't tried again, and the program hasn't changed since.

Unless they say otherwise, the cases have a 14-day window, 30 days to make good, no limit on
replacements, and one promise of 1,000 downloads for 50.00, on crime/1/mid by March 1, 2027. It's
released that day with 700.

### What I tried
- 6,000 reports on 1,500 random books with several contracts. The text agreed with the JSON, line for
  line. Shuffling the days or dropping later events changed nothing. Reversing a campaign's spots, or
  giving a promise as a campaign of one, changed no balance or refund. Each refund that was foretold
  fell due as foretold, and paying it settled the promise. No postponement lowered what was delivered.
- A `Ledger` from a caller of my own, with 21,000 events, of which 9,714 were refused. It agreed with
  the command after each one, though it was also copied and asked about later days. A book and a
  report each came back whole from their JSON.
- A book through a link, a slow pipe or twice over, with a byte-order mark, CRLF, other encodings or
  `type` last. Closed input and output, odd command lines, ways to write a price, and names in other
  scripts.
- Other large books: 200,000 sponsors, 670,000 shuffled events, 50,000 faults on one spot, and 20,000
  spots in one episode. Each took under 2 seconds. One campaign of 14,600 spots with an offer for each
  took 0.4, or 8 if its last episode came out before the offers and the book had a postponement.

### Bugs
1. **No other project can use the library.**
   - Input: beside a clone named proj, run `stet new caller tool`. In caller, run
     `stet add ../proj net/owed`, or `stet add ../proj/src net/owed`, or import `../../proj/src/owed`.
   - Right answer: one of them lets the caller use `report` and `Ledger`. SPEC.md asks for "a library,
     with a small command that drives it".
   - All three are refused: "The source has no `owed.stet`", "None of the source's modules is marked
     `pub module`, so nothing in it could be imported", and `outside-package`.
   - It does work "from another file in src/", which is all that README.md shows. If the owner wants no
     more than that, this isn't a bug.

### For the owner to decide
The program follows README.md and NOTES.md in each of these, and each could hurt a user.

1. **A refund that's entered twice counts twice.** List a refund of 150 on March 20 twice, as when two
   exports overlap. The promise is settled, with "15.00 has been refunded", though 7.50 was paid and
   7.50 is still owed. A repeated day's downloads would be refused.
2. **A waiver for one spot can excuse another that never ran.** A campaign for 150.00 has three spots
   of 1,000, and only the second has a minimum, of 600. The first brings 400, and the sponsor waives
   its 600. The second never airs, and the third brings 2,600. The campaign is settled.
3. **A sponsor with two promises can get the same downloads twice, without consent.** Its second
   promise is for 1,000 on crime/2/mid. Offer crime/2/post for the first one's 300, and give crime/2
   1,000 downloads. Both are settled, with 1,300 credited from that episode and no acceptance. As one
   campaign, the offer would need one.
4. **An early paid episode can void a replacement that's already booked.** A campaign for 100.00 has
   the usual spot, and 1,000 on crime/2/mid by April 29. On March 15, crime/9/mid is offered for 300, by
   May 9. crime/2 comes out on March 16 with 1,000, and crime/9 on time with 300. The replacement counts
   0, its window reads May 9 through April 28, and 15.00 has been due since April 29.
5. **An offer that's postponed past the deadline can use up the last attempt.** With a limit of 1,
   crime/5/mid is offered on March 15, by March 20. On March 21, crime/5 is postponed to May 29. The
   offer can't be withdrawn, so nothing can replace it, and the refund waits until April 14.
6. **Missing figures look just like a shortfall.** The usual case has no figure for 13 of its window's
   14 days. On April 14 the report says that 15.00 is due, with no hint that any are missing.
7. **The last day's advice comes too late.** The report for the end of April 13 says "300 still to
   arrange", but any offer dated after that day is refused.
