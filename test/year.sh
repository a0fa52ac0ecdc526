# The other scripts include this, which writes large.rink: a whole year for 60 groups.
{
  cat <<END
season 2027-09-06 to 2028-09-03
open daily 05:00-24:00
prime daily 17:00-21:00
dawn daily 05:00-07:00
under 9 daily 08:00-19:00
resurfacing 12 minutes
wear 2 hours
END
  for month in 1 2 3 4 5 6 7 8; do echo "closed 2028-0$month-10 to 2028-0$month-12 09:00-20:00"; done
  for n in $(seq 0 59); do
    cat <<END
group G$n
activity a$((n % 3))
ages $((5 + n % 14))+
entitled $((2 + n % 5)) hours a week
session $((45 + n % 4 * 15)) minutes
prefers weekdays 18:00-19:00
shares with G$((n < 10 ? n ^ 1 : 0))
END
  done
} > large.rink
