{
  "home": "Home",
  "places": [
    {"name": "Home", "latitude": 52.6, "longitude": -1.15},
    {"name": "Riverside", "latitude": 52.575, "longitude": -1.205},
    {"name": "St Anne's", "latitude": 52.59, "longitude": -1.19},
    {"name": "Northgate", "latitude": 52.645, "longitude": -1.16},
    {"name": "Nursery", "latitude": 52.591, "longitude": -1.191}
  ],
  "timed_drives": [
    {"from": "Home", "to": "Riverside", "minutes": 20},
    {"from": "Northgate", "to": "Home", "minutes": 24},
    {"from": "Home", "to": "Northgate", "minutes": 14},
    {"from": "St Anne's", "to": "Riverside", "minutes": 16}
  ],
  "cars": [
    {"name": "the estate", "seats": [{"name": "left", "fits": ["belt"]}, {"name": "right", "fits": ["belt"]}]}
  ],
  "adults": [
    {"name": "Dan", "cars": ["the estate"], "free_from": "07:15", "back_by": "09:45"}
  ],
  "children": [
    {"name": "Amara", "to": "St Anne's", "seat": "belt", "drivers": ["Dan"], "ready_at": "07:30", "gate_opens": "08:15", "due_by": "08:25", "ride_limit_minutes": 40}
  ]
}
