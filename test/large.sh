#!/bin/sh
# Plans a whole year for 60 groups that want twice the ice there is, and adds up what's printed.
# Then it does so again, rotating every 4 weeks, and revises that year.
set -eu

. "$(dirname "$0")/year.sh"

check() {
  "$PROGRAM" "$@" > out
  awk '
    function minutes(text, parts) { split(text, parts, ":"); return parts[1] * 60 + parts[2] }
    /^[A-Z ]+$/ { section = $1 }
    section == "SEASON" && $2 ~ /^G/ { skated[$2] += minutes(substr($1, 7)) - minutes(substr($1, 1, 5)) }
    section == "HOURS" && $1 ~ /^G[0-9]+$/ {
      adds_up = minutes($3) == skated[$1] && minutes($3) + minutes($4) == minutes($2)
      if (adds_up && minutes($3) >= 0.45 * minutes($2)) good++; else print "wrong or unfair: " $0
    }
    END { exit good != 60 }
  ' out
}

check large.rink

{ cat large.rink; echo "rotate every 4 weeks"; } > rotating.rink
check rotating.rink
test "$(grep -c '^Term ' out)" = 13

# Without rotating, a quarter of the groups have no prime time, and some have little else.
tail -n 60 out | awk '$4 + 0 == 0 || $4 + 0 > 0.4 * $2 { print "unfair: " $0; bad = 1 } END { exit bad }'

mv out sent
check rotating.rink --revise sent --from 2027-09-06
{ cat sent; printf '\nCHANGES\nnone\n'; } | cmp - out

# A breakdown in October is made up for in the spring, where the closures have been lifted.
{ grep -v '^closed' rotating.rink; echo "closed 2027-10-01 to 2027-10-21"; } > edited.rink
started=$(date +%s)
check edited.rink --revise sent --from 2028-03-01
test $(($(date +%s) - started)) -lt 10
awk '
  $1 == "lost" { lost++; if ($3 < "2027-10-01" || $3 > "2027-10-21") bad = 1 }
  $1 == "gained" { gained++; if ($3 < "2028-03-01") bad = 1 }
  END { exit bad || !lost || !gained }
' out
