Dan, in the estate: 32 minutes of driving
  08:12  Home       Pick up Jordan (seat: right)
                    Pick up Amara (seat: left)
  08:22  St Anne's  Drop off Amara
  08:30  Riverside  Drop off Jordan
  08:50  Home       Back home

Compared with the old plan, in minutes
                 Old  New  Change  Limit
  Driving         32   32       0
  Jordan's ride   18   18       0     40
  Amara's ride    10   10       0     40
  All rides       28   28       0
