NOT ARRANGED
  Leo has no ride from Home to Nursery, due by 08:50.
    No approved driver has a car to drive.
  Kai has no ride from Home to Riverside, due by 08:50.
    Going straight there takes 15 minutes, and Kai isn't ready until 08:40.
  Amara has no ride from Home to Nursery, due by 09:45.
    No approved driver with a suitable car is free for long enough at that time.

Dan, in the car: 20 minutes of driving
  08:18  Home      Pick up Mia (seat: rear)
  08:30  Oakfield  Drop off Mia
  08:42  Home      Back home

Gran has no run.

Compared with the old plan, in minutes
                    Old      New  Change  Limit
  Driving            21       20      -1
  Mia's ride         15       12      -3     30
  Leo's ride          9  no ride             30
  Kai's ride    no ride  no ride             30
  Amara's ride  no ride  no ride             30
  All rides          15       12      -3
  The plans take different children. "All rides" counts those who are in both.

The old plan breaks rules that the new one keeps
  Dan isn't approved to drive Leo.
