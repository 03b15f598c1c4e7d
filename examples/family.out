Dan, in the hatchback: 57 minutes of driving
  07:44  Home               Pick up Kai (seat: front)
  08:00  Northgate High     Drop off Kai
  08:16  Home               Pick up Jordan (seat: front)
                            Pick up Amara (seat: rear left)
  08:33  Riverside Academy  Drop off Jordan
  08:41  St Anne's Primary  Drop off Amara
  08:51  Home               Back home

Ruth, in the estate: 21 minutes of driving
  08:20  Home                   Pick up Mia (seat: rear right)
                                Pick up Leo (seat: rear left)
  08:29  Little Acorns Nursery  Drop off Leo
  08:35  Oakfield Primary       Drop off Mia
  08:47  Home                   Back home

Compared with the old plan, in minutes
                 Old  New  Change  Limit
  Driving         87   78      -9
  Mia's ride      44   15     -29     25
  Leo's ride      38    9     -29     20
  Jordan's ride   17   17       0     40
  Amara's ride    35   25     -10     30
  Kai's ride      16   16       0     35
  All rides      150   82     -68

The old plan breaks rules that the new one keeps
  Dan isn't approved to drive Mia.
  Mia rides for 44 minutes, and the limit is 25.
  Leo rides for 38 minutes, and the limit is 20.
  Amara rides for 35 minutes, and the limit is 30.
