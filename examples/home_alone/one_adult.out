Ruth, in the estate: 65 minutes of driving
  07:15  Home               Set off
  07:25  St Anne's Primary  Pick up Jordan (seat: front)
  07:35  Home               Drop off Jordan
  07:57  Home               Set off
  08:09  Oakfield Primary   Pick up Kai (seat: front)
  08:20  Northgate High     Drop off Kai
  08:36  Home               Back home
  08:45  Home               Pick up Mia (seat: rear right)
  08:55  St Anne's Primary  Drop off Mia
  09:05  Home               Back home

At home with no adult
  Jordan: 59 minutes of the 60 allowed (07:57 to 08:36, 08:45 to 09:05)
  Mia: 59 minutes of the 59 allowed (07:15 to 07:35, 07:57 to 08:36)

Compared with the old plan, in minutes
                 Old  New  Change  Limit
  Driving         60   65      +5
  Jordan's ride   10   10       0     20
  Kai's ride      11   11       0     35
  Mia's ride      75   10     -65     25
  All rides       96   31     -65

The old plan breaks rules that the new one keeps
  Mia rides for 75 minutes, and the limit is 25.
  Jordan is at home with no adult for 85 minutes, and the limit is 60.
