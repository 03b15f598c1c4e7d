Dan, in the car: 61 minutes of driving
  07:15  Home       Set off
  07:24  Nursery    Pick up Kai (seat: front)
  07:33  Home       Drop off Kai
  07:55  Home       Set off
  08:04  Nursery    Pick up Leo (seat: front)
  08:10  Oakfield   Drop off Leo
  08:22  Home       Back home
  08:45  Home       Pick up Mia (seat: rear)
  09:00  Riverside  Drop off Mia
  09:15  Home       Back home

At home with no adult
  Kai: 57 minutes of the 1440 allowed (07:55 to 08:22, 08:45 to 09:15)

Compared with the old plan, in minutes
              Old  New  Change  Limit
  Driving      60   61      +1
  Kai's ride    9    9       0     30
  Leo's ride   39    6     -33     10
  Mia's ride   15   15       0     30
  All rides    63   30     -33

The old plan breaks rules that the new one keeps
  Not every child in the car has a suitable seat.
  Leo rides for 39 minutes, and the limit is 10.
