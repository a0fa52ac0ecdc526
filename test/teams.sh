#!/bin/sh
# Times teams that rotate weekly, when one of them can't take its turn at the good hours.
set -eu

example="$(dirname "$0")/../example.rink"

# Writes teams.rink. It takes how many teams there are, the lengths that their sessions go round,
# and when the first is available.
write_teams() {
  {
    sed '/^wear/q' "$example"
    echo "rotate every 1 week"
    seq "$1" | awk -v lengths="$2" -v first="$3" '
      BEGIN { count = split(lengths, minutes) }
      {
        print "group T" $1 "\nactivity hockey\nages 18+\nentitled 2 hours a week"
        print "session " minutes[($1 - 1) % count + 1] " minutes"
        if ($1 == 1) print "available " first
      }
    '
  } > teams.rink
}

# The limit goes by how long this machine takes when every team can always come.
write_teams 15 "50 60 90" daily
started=$(date +%s)
"$PROGRAM" teams.rink > out
limit=$((4 * ($(date +%s) - started) + 10))

expect_quick() {
  write_teams "$@"
  timeout "$limit" "$PROGRAM" teams.rink --only shares > out \
    || { echo "$*: failed, or took over $limit seconds"; exit 1; }
}

expect_quick 15 "50 60 90" "daily 05:30-08:00"

# The other fourteen have about 37 hours of prime time each to share.
tail -n 14 out | awk '$4 + 0 < 35 || $4 + 0 > 38 { print "unfair: " $0; bad = 1 } END { exit bad }'

expect_quick 12 "45 75" "weekdays 20:30-22:30"
expect_quick 14 "50 55 65 80 90" "weekends"
expect_quick 20 "60 90 120" "daily 05:30-08:00"
expect_quick 15 "50 60 90" "weekdays 17:00-20:30"
