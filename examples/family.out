Dan, in the hatchback: 57 minutes of driving
  07:44  Home               Pick up Kai (seat: front)
  08:00  Northgate High     Drop off Kai
  08:16  Home               Pick up Jordan (seat: front)
                            Pick up Amara (seat: rear left)
  08:33  Riverside Academy  Drop off Jordan
  08:41  St Anne's Primary  Drop off Amara
  08:51  Home               Back home

Ruth, in the estate: 21 minutes of driving
  08:20  Home                   Pick up Mia (seat: rear right)
                                Pick up Leo (seat: rear left)
  08:29  Little Acorns Nursery  Drop off Leo
  08:35  Oakfield Primary       Drop off Mia
  08:47  Home                   Back home
