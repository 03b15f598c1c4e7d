Off school today: Jordan and Amara

Dan, in the hatchback: 28 minutes of driving
  07:44  Home            Pick up Kai (seat: front)
  08:00  Northgate High  Drop off Kai
  08:16  Home            Back home

Ruth, in the estate: 21 minutes of driving
  08:20  Home                   Pick up Mia (seat: rear right)
                                Pick up Leo (seat: rear left)
  08:29  Little Acorns Nursery  Drop off Leo
  08:35  Oakfield Primary       Drop off Mia
  08:47  Home                   Back home

Compared with the old plan, in minutes
              Old  New  Change  Limit
  Driving      47   49      +2
  Mia's ride   45   15     -30     25
  Leo's ride    9    9       0     15
  Kai's ride   16   16       0     35
  All rides    70   40     -30

The old plan breaks rules that the new one keeps
  Not every child in the hatchback has a suitable seat.
  Dan isn't approved to drive Mia.
  Mia rides for 45 minutes, and the limit is 25.
