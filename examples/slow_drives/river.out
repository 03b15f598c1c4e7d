TIME THESE DRIVES
  You timed Home to Riverside Academy at 45 minutes, and its estimate is 13.
  These drives are only estimated, so they may take longer too:
    Home to Northgate High: 14 minutes
    Home to St Anne's Primary: 8 minutes
    St Anne's Primary to Riverside Academy: 6 minutes
    Home to Little Acorns Nursery: 7 minutes
    Little Acorns Nursery to Oakfield Primary: 4 minutes
    Oakfield Primary to Home: 10 minutes

Dan, in the hatchback: 87 minutes of driving
  07:44  Home               Pick up Kai (seat: front)
  08:00  Northgate High     Drop off Kai
  08:20  Home               Pick up Jordan (seat: front)
                            Pick up Amara (seat: rear left)
  08:30  St Anne's Primary  Drop off Amara
  08:38  Riverside Academy  Drop off Jordan
  09:25  Home               Back home

Ruth, in the estate: 21 minutes of driving
  08:20  Home                   Pick up Mia (seat: rear right)
                                Pick up Leo (seat: rear left)
  08:29  Little Acorns Nursery  Drop off Leo
  08:35  Oakfield Primary       Drop off Mia
  08:47  Home                   Back home

Compared with the old plan, in minutes
                 Old  New  Change  Limit
  Driving         87  108     +21
  Mia's ride      57   15     -42     25
  Leo's ride       9    9       0     20
  Jordan's ride   30   18     -12     40
  Amara's ride    38   10     -28     30
  Kai's ride      16   16       0     35
  All rides      150   68     -82

The old plan breaks rules that the new one keeps
  Not every child in the estate has a suitable seat.
  Dan isn't approved to drive Mia.
  Mia rides for 57 minutes, and the limit is 25.
  Amara rides for 38 minutes, and the limit is 30.
