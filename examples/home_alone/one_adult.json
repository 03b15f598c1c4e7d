{
  "home": "Home",
  "places": [
    {"name": "Home", "latitude": 52.6, "longitude": -1.15},
    {"name": "Oakfield Primary", "latitude": 52.628, "longitude": -1.118},
    {"name": "St Anne's Primary", "latitude": 52.59, "longitude": -1.19},
    {"name": "Northgate High", "latitude": 52.645, "longitude": -1.16}
  ],
  "cars": [
    {"name": "the estate", "seats": [{"name": "front", "fits": ["belt"]}, {"name": "rear left", "fits": ["toddler seat"]}, {"name": "rear middle", "fits": ["belt"]}, {"name": "rear right", "fits": ["booster", "belt"]}]},
    {"name": "the hatchback", "seats": [{"name": "front", "fits": ["belt"]}, {"name": "rear left", "fits": ["booster", "belt"]}, {"name": "rear right", "fits": ["belt"]}]}
  ],
  "adults": [
    {"name": "Ruth", "cars": ["the estate"], "free_from": "07:15", "back_by": "09:10"}
  ],
  "children": [
    {"name": "Jordan", "from": "St Anne's Primary", "to": "Home", "seat": "belt", "drivers": ["Ruth"], "ready_at": "07:25", "gate_opens": "07:30", "due_by": "07:40", "ride_limit_minutes": 20, "home_alone_minutes": 60},
    {"name": "Kai", "from": "Oakfield Primary", "to": "Northgate High", "seat": "belt", "drivers": ["Ruth"], "ready_at": "08:05", "gate_opens": "08:20", "due_by": "08:30", "ride_limit_minutes": 35},
    {"name": "Mia", "to": "St Anne's Primary", "seat": "booster", "drivers": ["Ruth"], "ready_at": "07:30", "gate_opens": "08:55", "due_by": "09:05", "ride_limit_minutes": 25, "home_alone_minutes": 59}
  ]
}
