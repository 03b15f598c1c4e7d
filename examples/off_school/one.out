Off school today: Kai

Dan, in the hatchback: 29 minutes of driving
  08:05  Home               Pick up Jordan (seat: front)
                            Pick up Amara (seat: rear left)
  08:22  Riverside Academy  Drop off Jordan
  08:30  St Anne's Primary  Drop off Amara
  08:40  Home               Back home

Ruth, in the estate: 21 minutes of driving
  08:20  Home                   Pick up Mia (seat: rear right)
                                Pick up Leo (seat: rear left)
  08:29  Little Acorns Nursery  Drop off Leo
  08:35  Oakfield Primary       Drop off Mia
  08:47  Home                   Back home

Compared with the old plan, in minutes
                 Old  New  Change  Limit
  Driving         67   50     -17
  Mia's ride      15   15       0     25
  Leo's ride       9    9       0     15
  Jordan's ride   17   17       0     40
  Amara's ride    10   25     +15     30
  All rides       51   66     +15

The old plan breaks rules that the new one keeps
  Not every child in the hatchback has a suitable seat.
  Dan isn't approved to drive Mia.
