NOT ARRANGED
  Leo has no ride from Gran's to Home, due by 09:30.
    No run was found that takes Leo and Mia together within their limits on time alone.
  Mia has no ride from Gran's to Riverside, due by 08:50.
    No run was found that takes Leo and Mia together within their limits on time alone.
  With another adult at home, 2 children could go instead of 0.

Dan has no run.

At home with no adult
  Leo: never

Compared with the old plan, in minutes
              Old      New  Change  Limit
  Driving      39        0     -39
  Leo's ride   36  no ride             20
  Mia's ride   21  no ride             30
  All rides     0        0       0
  The plans take different children. "All rides" counts those who are in both.

The old plan breaks rules that the new one keeps
  Leo rides for 36 minutes, and the limit is 20.
