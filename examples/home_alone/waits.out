Dan, in the hatchback: 16 minutes of driving
  08:16  Home               Pick up Amara (seat: rear left)
  08:26  St Anne's Primary  Drop off Amara
  08:36  Home               Back home

Ruth, in the estate: 42 minutes of driving
  07:44  Home                   Pick up Kai (seat: front)
  08:00  Northgate High         Drop off Kai
  08:16  Home                   Back home
  08:31  Home                   Pick up Leo (seat: rear left)
  08:40  Little Acorns Nursery  Drop off Leo
  08:49  Home                   Back home

At home with no adult
  Amara: never
  Leo: never

Compared with the old plan, in minutes
                Old  New  Change  Limit
  Driving        52   58      +6
  Kai's ride     16   16       0     35
  Amara's ride   35   10     -25     30
  Leo's ride     51    9     -42     20
  All rides     102   35     -67

The old plan breaks rules that the new one keeps
  Not every child in the hatchback has a suitable seat.
  Dan isn't approved to drive Kai.
  Amara rides for 35 minutes, and the limit is 30.
  Dan isn't approved to drive Leo.
  Leo rides for 51 minutes, and the limit is 20.
