TIME THESE DRIVES
  You timed Home to Riverside at 19 minutes, and its estimate is 13.
  These drives are only estimated, so they may take longer too:
    Home to St Anne's: 8 minutes
    St Anne's to Riverside: 6 minutes

Dan, in the estate: 33 minutes of driving
  08:12  Home       Pick up Jordan (seat: right)
                    Pick up Amara (seat: left)
  08:22  St Anne's  Drop off Amara
  08:30  Riverside  Drop off Jordan
  08:51  Home       Back home

Compared with the old plan, in minutes
                 Old  New  Change  Limit
  Driving         33   33       0
  Jordan's ride   18   18       0     40
  Amara's ride    10   10       0     40
  All rides       28   28       0
