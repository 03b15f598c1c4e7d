Dan, in the hatchback: 28 minutes of driving
  07:44  Home            Pick up Kai (seat: front)
  08:00  Northgate High  Drop off Kai
  08:16  Home            Back home

Ruth, in the estate: 49 minutes of driving
  07:50  Home                   Pick up Jordan (seat: front)
                                Pick up Leo (seat: rear left)
  08:00  St Anne's Primary      Drop off Jordan
  08:16  Little Acorns Nursery  Drop off Leo
  08:25  Home                   Back home
  08:33  Home                   Pick up Mia (seat: rear right)
  08:45  Oakfield Primary       Drop off Mia
  08:57  Home                   Back home

At home with no adult
  Leo: never
  Mia: 26 minutes of the 35 allowed (07:50 to 08:16)

Compared with the old plan, in minutes
                 Old  New  Change  Limit
  Driving         50   77     +27
  Kai's ride      16   16       0     35
  Jordan's ride   10   10       0     40
  Leo's ride      62   26     -36     28
  Mia's ride      56   12     -44     25
  All rides      144   64     -80

The old plan breaks rules that the new one keeps
  Not every child in the hatchback has a suitable seat.
  Dan isn't approved to drive Leo.
  Leo rides for 62 minutes, and the limit is 28.
  Dan isn't approved to drive Mia.
  Mia rides for 56 minutes, and the limit is 25.
