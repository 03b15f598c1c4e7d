NOT ARRANGED
  Mia has no ride from Home to Oakfield, due by 08:50.
    Mia could go if others stayed behind with an adult, but no plan was found for everyone.
  Leo has no ride from Home to Riverside, due by 08:50.
    Going straight there takes 1,002 minutes, and the limit is 30.
  With another adult at home, 1 child could go instead of 0.

Dan has no run.

At home with no adult
  Leo: never

Compared with the old plan, in minutes
                  Old      New  Change  Limit
  Driving          20        0     -20
  Mia's ride       12  no ride             30
  Leo's ride  no ride  no ride             30
  All rides         0        0       0
  The plans take different children. "All rides" counts those who are in both.

The old plan breaks rules that the new one keeps
  Leo is at home with no adult for 24 minutes, and the limit is 23.
