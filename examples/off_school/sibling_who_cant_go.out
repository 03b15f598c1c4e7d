Off school today: Mia

Dan, in the hatchback: 57 minutes of driving
  07:44  Home               Pick up Kai (seat: front)
  08:00  Northgate High     Drop off Kai
  08:16  Home               Pick up Jordan (seat: front)
                            Pick up Amara (seat: rear left)
  08:33  Riverside Academy  Drop off Jordan
  08:41  St Anne's Primary  Drop off Amara
  08:51  Home               Back home

Ruth, in the estate: 14 minutes of driving
  07:51  Home                   Pick up Leo (seat: rear left)
  08:00  Little Acorns Nursery  Drop off Leo
  08:09  Home                   Back home

Compared with the old plan, in minutes
                 Old  New  Change  Limit
  Driving         85   71     -14
  Leo's ride      38    9     -29     15
  Jordan's ride   17   17       0     40
  Amara's ride    10   25     +15     30
  Kai's ride      16   16       0     35
  All rides       81   67     -14

The old plan breaks rules that the new one keeps
  Not every child in the hatchback has a suitable seat.
  Leo rides for 38 minutes, and the limit is 15.
  Ruth isn't approved to drive Kai.
