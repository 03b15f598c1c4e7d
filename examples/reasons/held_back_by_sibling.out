NOT ARRANGED
  Mia has no ride from Home to Oakfield, due by 08:50.
    Mia and Leo travel together, and no one driver is approved for each of them.
  Leo has no ride from Home to Nursery, due by 08:50.
    Mia and Leo travel together, and no one driver is approved for each of them.
  Kai has no ride from Home to Riverside, due by 08:50.
    Going straight there takes 15 minutes, and the limit is 10.
  Amara has no ride from Home to Nursery, due by 08:50.
    Amara travels with Kai, who can't be taken.

Dan has no run.

Ruth has no run.

Compared with the old plan, in minutes
                    Old      New  Change  Limit
  Driving            21        0     -21
  Mia's ride         15  no ride             30
  Leo's ride          9  no ride             30
  Kai's ride    no ride  no ride             10
  Amara's ride  no ride  no ride             30
  All rides           0        0       0
  The plans take different children. "All rides" counts those who are in both.

The old plan breaks rules that the new one keeps
  Dan isn't approved to drive Leo.
