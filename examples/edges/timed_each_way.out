Dan, in the car: 20 minutes of driving
  07:51  Home      Pick up Mia (seat: rear)
                   Pick up Leo (seat: front)
  08:00  Oakfield  Drop off Mia
  08:04  Nursery   Drop off Leo
  08:11  Home      Back home

Compared with the old plan, in minutes
              Old  New  Change  Limit
  Driving      20   20       0
  Mia's ride    9    9       0     30
  Leo's ride   13   13       0     30
  All rides    22   22       0
