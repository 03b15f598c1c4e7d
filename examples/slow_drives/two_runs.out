TIME THESE DRIVES
  You timed Riverside to Northgate at 50 minutes, and its estimate is 22.
  These drives are only estimated, so they may take longer too:
    Home to St Anne's: 8 minutes
    Home to Nursery: 8 minutes
    Nursery to St Anne's: 1 minute

Ruth, in the estate: 16 minutes of driving
  08:20  Home       Pick up Mia (seat: left)
  08:30  St Anne's  Drop off Mia
  08:40  Home       Back home

Dan, in the hatchback: 17 minutes of driving
  08:15  Home       Pick up Amara (seat: right)
                    Pick up Leo (seat: left)
  08:25  Nursery    Drop off Leo
  08:30  St Anne's  Drop off Amara
  08:40  Home       Back home

Compared with the old plan, in minutes
                Old  New  Change  Limit
  Driving        32   33      +1
  Amara's ride   30   15     -15     40
  Leo's ride     10   10       0     40
  Mia's ride     10   10       0     40
  All rides      50   35     -15

The old plan breaks rules that the new one keeps
  Ruth isn't approved to drive Amara.
  Ruth isn't approved to drive Leo.
