{
  "home": "Home",
  "places": [
    {"name": "Home", "latitude": 52.6, "longitude": -1.15},
    {"name": "Little Acorns Nursery", "latitude": 52.62, "longitude": -1.131},
    {"name": "St Anne's Primary", "latitude": 52.59, "longitude": -1.19},
    {"name": "Northgate High", "latitude": 52.645, "longitude": -1.16}
  ],
  "cars": [
    {"name": "the estate", "seats": [{"name": "front", "fits": ["belt"]}, {"name": "rear left", "fits": ["toddler seat"]}, {"name": "rear middle", "fits": ["belt"]}, {"name": "rear right", "fits": ["booster", "belt"]}]},
    {"name": "the hatchback", "seats": [{"name": "front", "fits": ["belt"]}, {"name": "rear left", "fits": ["booster", "belt"]}, {"name": "rear right", "fits": ["belt"]}]}
  ],
  "adults": [
    {"name": "Dan", "cars": ["the hatchback"], "free_from": "07:15", "back_by": "09:30"},
    {"name": "Ruth", "cars": ["the estate"], "free_from": "07:15", "back_by": "09:30"}
  ],
  "children": [
    {"name": "Kai", "to": "Northgate High", "seat": "belt", "drivers": ["Ruth"], "ready_at": "07:30", "gate_opens": "08:00", "due_by": "08:10", "ride_limit_minutes": 35},
    {"name": "Amara", "to": "St Anne's Primary", "seat": "booster", "drivers": ["Dan"], "ready_at": "07:30", "gate_opens": "08:00", "due_by": "08:10", "ride_limit_minutes": 30},
    {"name": "Ivy", "to": "Little Acorns Nursery", "seat": "baby seat", "drivers": ["Ruth", "Dan"], "ready_at": "07:30", "gate_opens": "08:00", "due_by": "09:00", "ride_limit_minutes": 20, "home_alone_minutes": 0}
  ]
}
