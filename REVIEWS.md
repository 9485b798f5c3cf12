# Reviews

## 2027-01-09, after postponements
I found one answer that README.md ruled out, and no panic, lost data or amounts that don't add up.
The first question for the owner matters more than that bug.

Unless they say otherwise, the cases have a 14-day window, 30 days to make good, no limit on
replacements, and one promise of 10,000 downloads for 50.00, on crime/1/mid by March 1, 2027.

### What I tried
- 5,000 random books with every type of event, against a new model of the rules that takes each
  promise's deadline by itself. All 40,000 JSON reports agreed, and 20,000 bad events were each refused
  and named.
- A book cut short at every byte, repeated and unknown fields, odd numbers and dates, control
  characters in names, a report piped back in, the years 0 and 9999, and the largest counts and prices.
- The scripts in test/, the demo, and one campaign of up to 14,600 spots. README.md's library example
  compiles.

### Bugs
1. **The deadline goes by the promise, where README.md and NOTES.md said the contract.**
   - Input: the contract has a second promise, on crime/9/mid by June 1. On February 26, crime/1 is
     postponed to April 14. It's released that day with 12,000 downloads. Report on April 28.
   - Right answer, by README.md as it stood: the window is April 14 through 27, and the first promise
     is settled. A window was held back only by "the latest paid `airs_by` in the contract +
     `window_days` + `make_good_days`", which is July 15.
   - The program gives March 31 through April 13, 0 delivered, and "A refund of 50.00 has been due
     since 2027-04-14", just as it does without the second promise.
   - The words may be what's wrong, since the claims go by the promise too. README.md is corrected to
     say what the program does. NOTES.md's rule 5 still says "in the contract".

### For the owner to decide
README.md or NOTES.md names each of these, and each could hurt a user.

1. **The ticket's own trial can still end in a full refund** (NOTES.md's open question). With
   `make_good_days` of 0, postpone crime/1 by 15 days to March 16, and release it then with 12,000
   downloads. The window stays March 1 through 14, nothing is credited, and 50.00 is due. The ticket
   asks for March 16 through 29, which would settle it. With 30 days to make good, the same happens
   from a new date of April 14. Postponed to April 10, with 4,000 that day and 6,000 on April 15, it's
   credited 4,000, and 30.00 is due. The postponement is taken each time, with no warning.
2. **A postponement can use up all the time to make good.** Postponed to March 31 and released with
   7,000, the spot's shortfall and its refund both come on April 14, and an offer that day is refused.
3. **A postponement can put off a refund that's already due, without consent, for an episode that can
   no longer count.** With `max_replacements` of 0 and no release, 50.00 is due from March 15. On
   March 21, postpone crime/1 to 2028: nothing is due until April 14. Dated May 21 instead, the
   postponement changes "due since 2027-03-15" to "due since 2027-04-14". Postponing a last
   replacement past the deadline also makes the refund wait.
4. **A misspelled postponement is taken, and does nothing.** The ticket allows episodes with no spots.
   Postpone crime/01 to March 16, release crime/1 then with 12,000, and the whole 50.00 falls due. A
   figure dated 2072 for 2027 is left out as quietly.
5. **An overpaid refund isn't shown.** Of 1,000 promised, 700 come and 300 are refunded. A recount then
   gives 1,000. The promise is settled, and only the spot's line (1,000 counted, 700 credited) hints
   that 15.00 was paid for downloads that came.
6. **A first fault takes the whole window, however late it began.** 1,000 promised and delivered in
   March, with a fault and its fix on September 1, become 0 delivered and 50.00 due since April 14.
7. **"On its way" can reassure too much.** Postponed to April 13, the last day of its window, the spot
   shows "10,000 on its way, 0 still to arrange" on April 12.
8. **Many waivers on one large campaign are slow.** With a replacement and a waiver for each spot, a
   year of 20 daily shows took 8 seconds, and of 40 shows 34. The 40 took 0.2 as separate promises.
