Dan, in the car: 21 minutes of driving
  07:51  Home     Pick up Leo (seat: rear)
  08:00  Nursery  Drop off Leo
                  Pick up Mia (seat: rear)
  08:06  School   Drop off Mia
  08:18  Home     Back home

Compared with the old plan, in minutes
              Old  New  Change  Limit
  Driving      21   21       0
  Leo's ride    9    9       0     30
  Mia's ride    6    6       0     30
  All rides    15   15       0
