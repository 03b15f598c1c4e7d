Off school today: Mia

Dan, in the hatchback: 44 minutes of driving
  07:44  Home               Pick up Kai (seat: front)
  08:00  Northgate High     Drop off Kai
  08:20  Home               Pick up Amara (seat: rear left)
  08:30  St Anne's Primary  Drop off Amara
  08:40  Home               Back home

Ruth, in the estate: 41 minutes of driving
  07:51  Home                   Pick up Leo (seat: rear left)
                                Pick up Jordan (seat: front)
  08:00  Little Acorns Nursery  Drop off Leo
  08:21  Riverside Academy      Drop off Jordan
  08:38  Home                   Back home

Compared with the old plan, in minutes
                 Old  New  Change  Limit
  Driving         85   85       0
  Leo's ride      38    9     -29     15
  Jordan's ride   17   30     +13     60
  Amara's ride    10   10       0     30
  Kai's ride      16   16       0     35
  All rides       81   65     -16

The old plan breaks rules that the new one keeps
  Not every child in the hatchback has a suitable seat.
  Leo rides for 38 minutes, and the limit is 15.
  Ruth isn't approved to drive Kai.
