NOT ARRANGED
  Mia has no ride from Home to Oakfield, due by 08:40.
    No run was found that takes Mia and Leo together.
  Leo has no ride from Home to Riverside, due by 08:40.
    No run was found that takes Mia and Leo together.

Dan has no run.

Compared with the old plan, in minutes
                  Old      New  Change  Limit
  Driving          20        0     -20
  Mia's ride       12  no ride             30
  Leo's ride  no ride  no ride             30
  All rides         0        0       0
  The plans take different children. "All rides" counts those who are in both.

The old plan breaks rules that the new one keeps
  Mia and Leo don't travel together.
