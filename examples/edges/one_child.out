Dan, in the car: 20 minutes of driving
  08:18  Home      Pick up Mia (seat: rear)
  08:30  Oakfield  Drop off Mia
  08:42  Home      Back home

Compared with the old plan, in minutes
              Old  New  Change  Limit
  Driving      20   20       0
  Mia's ride   12   12       0     30
  All rides    12   12       0
