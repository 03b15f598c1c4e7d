NOT ARRANGED
  Ivy has no ride from Home to Little Acorns Nursery, due by 09:00.
    No car that an approved driver may use has a seat that fits "baby seat".

Dan, in the hatchback: 16 minutes of driving
  08:00  Home               Pick up Amara (seat: rear left)
  08:10  St Anne's Primary  Drop off Amara
  08:20  Home               Back home

Ruth, in the estate: 28 minutes of driving
  07:44  Home            Pick up Kai (seat: front)
  08:00  Northgate High  Drop off Kai
  08:16  Home            Back home

Gran has no run.

At home with no adult
  Ivy: never

Compared with the old plan, in minutes
                Old      New  Change  Limit
  Driving        46       44      -2
  Kai's ride     16       16       0     35
  Amara's ride   10       10       0     30
  Ivy's ride     27  no ride             20
  All rides      26       26       0
  The plans take different children. "All rides" counts those who are in both.

The old plan breaks rules that the new one keeps
  Not every child in the hatchback has a suitable seat.
  Dan isn't approved to drive Kai.
  Ruth isn't approved to drive Amara.
  Ivy rides for 27 minutes, and the limit is 20.
