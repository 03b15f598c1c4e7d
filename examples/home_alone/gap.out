Dan, in the hatchback: 28 minutes of driving
  07:15  Home            Pick up Kai (seat: front)
  07:31  Northgate High  Drop off Kai
  07:47  Home            Back home

Gran has no run.

Ruth, in the estate: 14 minutes of driving
  08:20  Home                   Pick up Leo (seat: rear left)
  08:29  Little Acorns Nursery  Drop off Leo
  08:38  Home                   Back home

At home with no adult
  Leo: 0 minutes of the 0 allowed
    Also alone between the adults' hours, which isn't counted: 08:00 to 08:20
  Kai: never

Compared with the old plan, in minutes
              Old  New  Change  Limit
  Driving      42   42       0
  Leo's ride    9    9       0     20
  Kai's ride   16   16       0     35
  All rides    25   25       0
