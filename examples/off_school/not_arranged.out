NOT ARRANGED
  Kai has no ride from Home to Northgate High, due by 08:25.
    Going straight there takes 16 minutes, and the limit is 10.

Off school today: Amara

TIME THESE DRIVES
  You timed Home to Riverside Academy at 21 minutes, and its estimate is 13.
  These drives are only estimated, so they may take longer too:
    Home to Little Acorns Nursery: 7 minutes
    Little Acorns Nursery to Oakfield Primary: 4 minutes
    Oakfield Primary to Home: 10 minutes

Dan, in the hatchback: 42 minutes of driving
  07:47  Home               Pick up Jordan (seat: front)
  08:10  Riverside Academy  Drop off Jordan
  08:33  Home               Back home

Ruth, in the estate: 21 minutes of driving
  08:20  Home                   Pick up Mia (seat: rear right)
                                Pick up Leo (seat: rear left)
  08:29  Little Acorns Nursery  Drop off Leo
  08:35  Oakfield Primary       Drop off Mia
  08:47  Home                   Back home

Compared with the old plan, in minutes
                 Old      New  Change  Limit
  Driving         91       63     -28
  Mia's ride      15       15       0     25
  Leo's ride       9        9       0     15
  Jordan's ride   23       23       0     40
  Kai's ride      16  no ride             10
  All rides       47       47       0
  The plans take different children. "All rides" counts those who are in both.

The old plan breaks rules that the new one keeps
  Not every child in the hatchback has a suitable seat.
  Dan isn't approved to drive Mia.
  Kai rides for 16 minutes, and the limit is 10.
