NOT ARRANGED
  Kai has no ride from Home to Northgate High, due by 08:10.
    Kai could go if others stayed behind with an adult, but no plan was found for everyone.
  Ivy has no ride from Home to Little Acorns Nursery, due by 09:00.
    No car that an approved driver may use has a seat that fits "baby seat".
  With another adult at home, 2 children could go instead of 1.

Dan, in the hatchback: 16 minutes of driving
  07:50  Home               Pick up Amara (seat: rear left)
  08:00  St Anne's Primary  Drop off Amara
  08:10  Home               Back home

Ruth has no run.

At home with no adult
  Ivy: never

Compared with the old plan, in minutes
                Old      New  Change  Limit
  Driving        46       16     -30
  Kai's ride     16  no ride             35
  Amara's ride   10       10       0     30
  Ivy's ride     27  no ride             20
  All rides      10       10       0
  The plans take different children. "All rides" counts those who are in both.

The old plan breaks rules that the new one keeps
  Not every child in the hatchback has a suitable seat.
  Dan isn't approved to drive Kai.
  Ruth isn't approved to drive Amara.
  Ivy rides for 27 minutes, and the limit is 20.
