#!/bin/sh
# Rotates full-sized rinks in which one group can't come in prime time.
set -eu

example="$(dirname "$0")/../example.rink"

# Prints the minutes of prime time that each group gets.
prime_minutes() {
  "$PROGRAM" "$1" --only shares > shares
  awk 'NR > 2 { split($(NF - 4), parts, ":"); print parts[1] * 60 + parts[2] }' shares
}

# Checks that a file gives out at least this percentage of its prime time when it rotates.
expect_kept() {
  prime_minutes "$1" > usual
  { cat "$1"; echo "rotate every $2 weeks"; } > rotating.rink
  prime_minutes rotating.rink > rotated
  paste usual rotated | awk -v percent="$3" '
    { usual += $1; rotated += $2 }
    END { print rotated " of " usual " minutes"; exit 100 * rotated < percent * usual }
  '
}

# A little goes because the Mites and Squirts share fewer evenings, and half the ice counts twice.
cat "$example" - > owls.rink <<END
group Night Owls
activity hockey
ages 18+
entitled 5 hours a week
available weekdays 20:30-22:30
END
expect_kept owls.rink 4 96
