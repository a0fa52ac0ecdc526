#!/bin/sh
# Gives each of 60 groups eight home games, in a new year and then in a published one.
set -eu

. "$(dirname "$0")/year.sh"

awk '
  { print }
  $1 == "group" {
    n = substr($2, 2)
    for (month = 1; month <= 8; month++)
      printf "game 2028-0%d-%d %d:10\n", month, 13 + n % 15, 10 + n % 4 * 2
  }
' large.rink > games.rink
sed -n 's/^game //p' games.rink | sort > games
test "$(wc -l < games)" -eq 480

check() {
  "$PROGRAM" games.rink "$@" > out
  awk '/^[A-Z]/ { date = $2 } $3 == "(game)" { print date, substr($1, 1, 5) }' out | cmp - games
}

check
"$PROGRAM" large.rink > sent
check --revise sent --from 2028-01-01
