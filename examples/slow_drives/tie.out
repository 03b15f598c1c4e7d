TIME THESE DRIVES
  You timed Northgate to Home at 24 minutes, and its estimate is 14.
  These drives are only estimated, so they may take longer too:
    Home to St Anne's: 8 minutes

Dan, in the estate: 16 minutes of driving
  08:05  Home       Pick up Amara (seat: left)
  08:15  St Anne's  Drop off Amara
  08:25  Home       Back home

Compared with the old plan, in minutes
                Old  New  Change  Limit
  Driving        16   16       0
  Amara's ride   10   10       0     40
  All rides      10   10       0
