# The rink
season 2027-10-04 to 2028-03-19
open weekdays 05:30-08:00
open weekdays 15:30-22:30
open weekends 06:00-14:00
prime weekdays 17:00-20:30
prime weekends 09:00-12:00
dawn daily 05:30-07:00
under 9 daily 08:00-19:00
under 13 daily 06:30-20:30
resurfacing 15 minutes
wear 2.5 hours
compatible figure then public

closed 2027-11-26 to 2027-11-28 for Thanksgiving Cup
closed 2027-12-25
closed 2028-02-10 16:00-19:00 for Regional Figure Trials

group Mites
  activity hockey
  ages 6-8
  entitled 3 hours a week
  prefers weekdays 17:00-19:00
  shares with Squirts

group Squirts
  activity hockey
  ages 9-10
  entitled 5 hours a week
  prefers weekdays 17:30-19:30
  shares with Mites

group Peewees
  activity hockey
  ages 11-12
  entitled 6 hours a week
  prefers weekdays 18:00-20:00
  shares with Squirts  # The Squirts haven't agreed, so this never happens.

group High School
  activity hockey
  ages 14-18
  entitled 9 hours a week
  session 90 minutes
  prefers weekdays 17:30-20:00

group Adult League
  activity hockey
  ages 18+
  entitled 180 hours a season
  session 90 minutes
  available weekdays 18:00-22:30
  available daily 05:30-08:00
  available weekends
  prefers weekdays 18:00-21:00

group Figure Club
  activity figure
  ages 13+
  entitled 12 hours a week
  prefers weekdays 17:00-19:00

group Public Skating
  activity public
  ages all
  entitled 150 hours a season
  session 90 minutes
  prefers fri 17:30-19:00
  prefers weekends 11:00-14:00
