Off school today: Jordan

Dan, in the hatchback: 28 minutes of driving
  07:15  Home            Pick up Kai (seat: front)
  07:31  Northgate High  Drop off Kai
  07:47  Home            Back home

Ruth, in the estate: 14 minutes of driving
  08:20  Home                   Set off
  08:29  Little Acorns Nursery  Pick up Leo (seat: rear left)
  08:38  Home                   Drop off Leo

Gran has no run.

At home with no adult
  Jordan: 50 minutes of the 60 allowed (07:15 to 07:47, 08:20 to 08:38)
    Also alone between the adults' hours, which isn't counted: 08:00 to 08:20, 08:50 to 09:00
  Leo: 0 minutes of the 5 allowed
    Also alone between the adults' hours, which isn't counted: 08:50 to 09:00

Compared with the old plan, in minutes
              Old  New  Change  Limit
  Driving      42   42       0
  Kai's ride   16   16       0     35
  Leo's ride    9    9       0     20
  All rides    25   25       0
