#!/bin/sh
# Plans a whole year for 60 groups that want twice the ice there is, and adds up what's printed.
# Then it does so again, rotating every 4 weeks, and revises that year.
set -eu

{
  cat <<END
season 2027-09-06 to 2028-09-03
open daily 05:00-24:00
prime daily 17:00-21:00
dawn daily 05:00-07:00
under 9 daily 08:00-19:00
resurfacing 12 minutes
wear 2 hours
END
  for month in 1 2 3 4 5 6 7 8; do echo "closed 2028-0$month-10 to 2028-0$month-12 09:00-20:00"; done
  for n in $(seq 0 59); do
    cat <<END
group G$n
activity a$((n % 3))
ages $((5 + n % 14))+
entitled $((2 + n % 5)) hours a week
session $((45 + n % 4 * 15)) minutes
prefers weekdays 18:00-19:00
shares with G$((n < 10 ? n ^ 1 : 0))
END
  done
} > large.rink

check() {
  "$PROGRAM" "$@" > out
  awk '
    function minutes(text, parts) { split(text, parts, ":"); return parts[1] * 60 + parts[2] }
    /^[A-Z ]+$/ { section = $1 }
    section == "SEASON" && $2 ~ /^G/ { skated[$2] += minutes(substr($1, 7)) - minutes(substr($1, 1, 5)) }
    section == "HOURS" && $1 ~ /^G[0-9]+$/ {
      adds_up = minutes($3) == skated[$1] && minutes($3) + minutes($4) == minutes($2)
      if (adds_up && minutes($3) >= 0.45 * minutes($2)) good++; else print "wrong or unfair: " $0
    }
    END { exit good != 60 }
  ' out
}

check large.rink

{ cat large.rink; echo "rotate every 4 weeks"; } > rotating.rink
check rotating.rink
test "$(grep -c '^Term ' out)" = 13

# Without rotating, a quarter of the groups have no prime time, and some have little else.
tail -n 60 out | awk '$4 + 0 == 0 || $4 + 0 > 0.4 * $2 { print "unfair: " $0; bad = 1 } END { exit bad }'

mv out sent
check rotating.rink --revise sent --from 2027-09-06
{ cat sent; printf '\nCHANGES\nnone\n'; } | cmp - out

# A breakdown in October is made up for in the spring, where the closures have been lifted.
{ grep -v '^closed' rotating.rink; echo "closed 2027-10-01 to 2027-10-21"; } > edited.rink
started=$(date +%s)
check edited.rink --revise sent --from 2028-03-01
test $(($(date +%s) - started)) -lt 10
awk '
  $1 == "lost" { lost++; if ($3 < "2027-10-01" || $3 > "2027-10-21") bad = 1 }
  $1 == "gained" { gained++; if ($3 < "2028-03-01") bad = 1 }
  END { exit bad || !lost || !gained }
' out
