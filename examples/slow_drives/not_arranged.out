NOT ARRANGED
  Jordan has no ride from Home to Riverside, due by 08:50.
    Going straight there takes 47 minutes, and the limit is 35.

TIME THESE DRIVES
  You timed Home to Riverside at 45 minutes, and its estimate is 13.
  These drives are only estimated, so they may take longer too:
    Home to Northgate: 14 minutes

Dan, in the estate: 28 minutes of driving
  07:44  Home       Pick up Kai (seat: left)
  08:00  Northgate  Drop off Kai
  08:16  Home       Back home

Compared with the old plan, in minutes
                 Old      New  Change  Limit
  Driving         81       28     -53
  Jordan's ride   40  no ride             35
  Kai's ride      16       16       0     40
  All rides       16       16       0
  The plans take different children. "All rides" counts those who are in both.

The old plan breaks rules that the new one keeps
  Jordan rides for 40 minutes, and the limit is 35.
