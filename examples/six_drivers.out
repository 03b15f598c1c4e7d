Dan, in the van: 20 minutes of driving
  08:18  Home              Pick up Mia (seat: seat 1)
                           Pick up Leo (seat: seat 2)
                           Pick up Jordan (seat: seat 3)
                           Pick up Amara (seat: seat 4)
                           Pick up Kai (seat: seat 5)
                           Pick up Ivy (seat: seat 6)
  08:30  Oakfield Primary  Drop off Mia
                           Drop off Leo
                           Drop off Jordan
                           Drop off Amara
                           Drop off Kai
                           Drop off Ivy
  08:42  Home              Back home

Ruth has no run.

Gran has no run.

Grandad has no run.

Jo has no run.

Sam has no run.

Compared with the old plan, in minutes
                 Old  New  Change  Limit
  Driving         20   20       0
  Mia's ride      12   12       0     40
  Leo's ride      12   12       0     40
  Jordan's ride   12   12       0     40
  Amara's ride    12   12       0     40
  Kai's ride      12   12       0     40
  Ivy's ride      12   12       0     40
  All rides       72   72       0
