Dan, in the estate: 60 minutes of driving
  08:11  Home       Pick up Jordan (seat: left)
                    Pick up Amara (seat: right)
  08:21  St Anne's  Drop off Amara
  08:30  Riverside  Drop off Jordan
  09:17  Home       Back home

Compared with the old plan, in minutes
                 Old  New  Change  Limit
  Driving         60   60       0
  Jordan's ride   19   19       0     40
  Amara's ride    10   10       0     40
  All rides       29   29       0
