Off school today: Leo

Dan, in the hatchback: 57 minutes of driving
  07:44  Home               Pick up Kai (seat: front)
  08:00  Northgate High     Drop off Kai
  08:16  Home               Pick up Jordan (seat: front)
                            Pick up Amara (seat: rear left)
  08:33  Riverside Academy  Drop off Jordan
  08:41  St Anne's Primary  Drop off Amara
  08:51  Home               Back home

Ruth, in the estate: 20 minutes of driving
  08:23  Home              Pick up Mia (seat: rear right)
  08:35  Oakfield Primary  Drop off Mia
  08:47  Home              Back home

Compared with the old plan, in minutes
                 Old  New  Change  Limit
  Driving         86   77      -9
  Mia's ride      41   12     -29     25
  Jordan's ride   17   17       0     40
  Amara's ride    35   25     -10     30
  Kai's ride      16   16       0     35
  All rides      109   70     -39

The old plan breaks rules that the new one keeps
  Dan isn't approved to drive Mia.
  Mia rides for 41 minutes, and the limit is 25.
  Ruth isn't approved to drive Amara.
  Amara rides for 35 minutes, and the limit is 30.
  Ruth isn't approved to drive Kai.
