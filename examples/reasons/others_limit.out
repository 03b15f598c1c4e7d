NOT ARRANGED
  Mia has no ride from Home to Oakfield Primary, due by 08:50.
    Mia and Leo could go if others stayed behind with an adult, but no plan was found for everyone.
  Leo has no ride from Home to Little Acorns Nursery, due by 09:00.
    Mia and Leo could go if others stayed behind with an adult, but no plan was found for everyone.
  With another adult at home, 2 children could go instead of 0.

Off school today: Kai

Dan has no run.

At home with no adult
  Mia: never
  Leo: never
  Kai: never

Compared with the old plan, in minutes
              Old      New  Change  Limit
  Driving      21        0     -21
  Mia's ride   15  no ride             25
  Leo's ride    9  no ride             20
  All rides     0        0       0
  The plans take different children. "All rides" counts those who are in both.

The old plan breaks rules that the new one keeps
  Kai is at home with no adult for 27 minutes, and the limit is 10.
