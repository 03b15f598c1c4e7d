Dan has no run.

Compared with the old plan, in minutes
             Old  New  Change  Limit
  Driving      0    0       0
  All rides    0    0       0
