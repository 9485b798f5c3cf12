#!/bin/sh
# Reports on daily shows that are each sold as one campaign of 336 spots. Each episode has 14 days of
# downloads and falls short. Each spot has a replacement in the same episode, which is accepted, and
# some downloads are waived every four weeks.
# Every tenth episode's paid spot was sold for nine days earlier, and postponed, unless POSTPONES=0.
# For comparison, FORM=promises sells each spot as a promise. WAIVE_EVERY has to divide 28, and SPOTS
# to be a multiple of it.
set -eu

shows=${SHOWS:-20}
spots=${SPOTS:-336}
form=${FORM:-campaign}
awk -v shows="$shows" -v spots="$spots" -v form="$form" -v period="${WAIVE_EVERY:-28}" \
    -v postpones="${POSTPONES:-1}" '
  # Months are given 28 days here, which keeps the dates valid and in order.
  function date(n) { return sprintf("%d-%02d-%02d", 2020 + int(n / 336), int(n / 28) % 12 + 1, n % 28 + 1) }
  function episode() { return sprintf("\"show\":\"s%d\",\"episode\":\"%d\"", s, e) }
  function id() { return form == "campaign" ? sprintf("\"%d\"", s) : sprintf("\"%d-%d\"", s, e) }
  function slot(name) { return sprintf("\"spot\":{%s,\"slot\":\"%s\"}", episode(), name) }
  function is_postponed() { return postpones && e % 10 == 9 }
  function spot(name, downloads) {
    airs_by = name == "paid" && is_postponed() ? e - 9 : e
    return sprintf("%s,\"airs_by\":\"%s\",\"downloads\":%d", slot(name), date(airs_by), downloads)
  }
  function event(type, day, rest) {
    printf "%s{\"type\":\"%s\",\"date\":\"%s\",%s}\n", (events++ ? "," : ""), type, date(day), rest
  }
  BEGIN {
    printf "{\"contracts\":[{\"id\":\"c\",\"sponsor\":\"sponsor\","
    printf "\"terms\":{\"window_days\":20,\"make_good_days\":60},\"promises\":["
    for (s = 0; s < shows; s++) {
      if (form == "campaign") {
        printf "%s{\"id\":%s,\"price\":%d,\"spots\":[", (s ? "," : ""), id(), 10 * spots
        for (e = 0; e < spots; e++) printf "%s{%s,\"minimum\":500}\n", (e ? "," : ""), spot("paid", 1000)
        printf "]}"
      } else {
        for (e = 0; e < spots; e++)
          printf "%s{\"id\":%s,\"price\":10,%s}\n", (s || e ? "," : ""), id(), spot("paid", 1000)
      }
    }
    printf "]}],\"history\":["
    for (s = 0; s < shows; s++) for (e = 0; e < spots; e++) {
      if (is_postponed()) event("postponed", e - 5, episode() ",\"airs_by\":\"" date(e) "\"")
      event("released", e, episode())
      for (d = 0; d < 14; d++) event("downloads", e + d, episode() ",\"count\":20")
      event("offered", e, "\"promise\":" id() "," spot("free", 720))
      event("accepted", e, "\"promise\":" id() "," slot("free"))
      if (e % period == 0) event("waived", e + 20, "\"promise\":" id() ",\"downloads\":" 10 * period)
    }
    print "]}"
  }' > book.json

"$PROGRAM" book.json 2100-01-01 > report.txt

# For each paid spot, 560 are delivered and 10 waived, so 430 are owed, worth 4.30.
all=$((shows * spots))
tr -d , < report.txt | tr -s ' ' > plain.txt
grep -qx "sponsor ${all}000 $((all * 430)) 0 $((all * 43 / 10)).$((all * 43 % 10))0 -" plain.txt
if [ "$form" = campaign ]; then
  line=" Campaign: $spots of $spots paid spots closed. They lack $((spots * 220)) of their minimums."
  test "$(grep -cx "$line" plain.txt)" = "$shows"
fi
