#!/bin/sh
# Reports on a large network's history: each show has 250 weekly episodes with three sponsors each,
# and each episode has 28 days of downloads. Every promise falls short, and accepts a replacement in
# the same episode, which falls short too.
set -eu

awk -v shows="${SHOWS:-40}" '
  # Months are given 28 days here, which keeps the dates valid and in order.
  function date(n) { return sprintf("%d-%02d-%02d", 2020 + int(n / 336), int(n / 28) % 12 + 1, n % 28 + 1) }
  function episode() { return sprintf("\"show\":\"s%d\",\"episode\":\"%d\"", s, e) }
  function id() { return sprintf("\"%d-%d-%d\"", s, e, k) }
  function slot(kind) { return sprintf("\"spot\":{%s,\"slot\":\"%s%d\"}", episode(), kind, k) }
  function spot(kind) { return sprintf("%s,\"airs_by\":\"%s\"", slot(kind), date(7 * e)) }
  function event(type, day, rest) {
    printf "%s{\"type\":\"%s\",\"date\":\"%s\",%s}\n", (events++ ? "," : ""), type, date(day), rest
  }
  BEGIN {
    printf "{\"contracts\":["
    for (k = 0; k < 3; k++) {
      printf "%s{\"id\":\"c%d\",\"sponsor\":\"sponsor%d\",", (k ? "," : ""), k, k
      printf "\"terms\":{\"window_days\":40,\"make_good_days\":60},\"promises\":["
      for (s = 0; s < shows; s++) for (e = 0; e < 250; e++)
        printf "%s{\"id\":%s,%s,\"downloads\":1000,\"price\":10}\n", (s || e ? "," : ""), id(), spot("paid")
      printf "]}"
    }
    printf "],\"history\":["
    for (s = 0; s < shows; s++) for (e = 0; e < 250; e++) {
      event("released", 7 * e, episode())
      for (d = 0; d < 28; d++) event("downloads", 7 * e + d, episode() ",\"count\":10")
      for (k = 0; k < 3; k++) {
        event("offered", 7 * e, "\"promise\":" id() "," spot("free") ",\"downloads\":720")
        event("accepted", 7 * e, "\"promise\":" id() "," slot("free"))
        event("waived", 7 * e + 50, "\"promise\":" id() ",\"downloads\":40")
      }
    }
    print "]}"
  }' > book.json

"$PROGRAM" book.json 2030-01-01 > report.txt

# Each promise has 280 from each of its two spots and 40 waived, so 400 are owed, worth 4.00.
promises=$((${SHOWS:-40} * 250))
totals=$(tr -d , < report.txt | tr -s ' ' | grep -cx "sponsor. ${promises}000 $((promises * 400)) 0 $((promises * 4)).00 -")
test "$totals" = 3
test "$(grep -c ': refund due$' report.txt)" = $((promises * 3))
