{
  "home": "Home",
  "places": [
    {"name": "Home", "latitude": 52.6, "longitude": -1.15},
    {"name": "Oakfield Primary", "latitude": 52.628, "longitude": -1.118},
    {"name": "Little Acorns Nursery", "latitude": 52.62, "longitude": -1.131},
    {"name": "Riverside Academy", "latitude": 52.575, "longitude": -1.205},
    {"name": "St Anne's Primary", "latitude": 52.59, "longitude": -1.19},
    {"name": "Northgate High", "latitude": 52.645, "longitude": -1.16}
  ],
  "timed_drives": [
    {"from": "Home", "to": "Riverside Academy", "minutes": 15}
  ],
  "cars": [
    {"name": "the estate", "seats": [{"name": "front", "fits": ["belt"]}, {"name": "rear left", "fits": ["toddler seat"]}, {"name": "rear right", "fits": ["booster"]}]},
    {"name": "the hatchback", "seats": [{"name": "front", "fits": ["belt"]}, {"name": "rear left", "fits": ["booster"]}]}
  ],
  "adults": [
    {"name": "Dan", "cars": ["the hatchback"], "free_from": "07:15", "back_by": "09:30"},
    {"name": "Ruth", "cars": ["the estate"], "free_from": "07:15", "back_by": "09:30"}
  ],
  "children": [
    {"name": "Mia", "to": "Oakfield Primary", "seat": "booster", "drivers": ["Ruth"], "ready_at": "07:45", "gate_opens": "08:35", "due_by": "08:50", "ride_limit_minutes": 25},
    {"name": "Leo", "to": "Little Acorns Nursery", "seat": "toddler seat", "drivers": ["Ruth", "Dan"], "ready_at": "07:45", "gate_opens": "08:00", "due_by": "09:00", "ride_limit_minutes": 15},
    {"name": "Jordan", "to": "Riverside Academy", "seat": "belt", "drivers": ["Dan"], "ready_at": "07:30", "gate_opens": "08:10", "due_by": "08:35", "ride_limit_minutes": 40},
    {"name": "Amara", "to": "St Anne's Primary", "seat": "booster", "drivers": ["Dan"], "ready_at": "07:45", "gate_opens": "08:30", "due_by": "08:50", "ride_limit_minutes": 30},
    {"name": "Kai", "to": "Northgate High", "seat": "belt", "drivers": ["Dan"], "ready_at": "07:30", "gate_opens": "08:00", "due_by": "08:25", "ride_limit_minutes": 35}
  ],
  "travel_together": [["Mia", "Leo"]]
}
