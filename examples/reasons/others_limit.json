{
  "home": "Home",
  "places": [
    {"name": "Home", "latitude": 52.6, "longitude": -1.15},
    {"name": "Oakfield Primary", "latitude": 52.628, "longitude": -1.118},
    {"name": "Little Acorns Nursery", "latitude": 52.62, "longitude": -1.131},
    {"name": "Northgate High", "latitude": 52.645, "longitude": -1.16}
  ],
  "cars": [
    {"name": "the estate", "seats": [{"name": "front", "fits": ["belt"]}, {"name": "rear left", "fits": ["toddler seat"]}, {"name": "rear right", "fits": ["booster"]}]}
  ],
  "adults": [
    {"name": "Dan", "cars": ["the estate"], "free_from": "07:15", "back_by": "09:30"}
  ],
  "children": [
    {"name": "Mia", "to": "Oakfield Primary", "seat": "booster", "drivers": ["Dan"], "ready_at": "07:45", "gate_opens": "08:35", "due_by": "08:50", "ride_limit_minutes": 25, "home_alone_minutes": 0},
    {"name": "Leo", "to": "Little Acorns Nursery", "seat": "toddler seat", "drivers": ["Dan"], "ready_at": "07:45", "gate_opens": "08:00", "due_by": "09:00", "ride_limit_minutes": 20, "home_alone_minutes": 0},
    {"name": "Kai", "to": "Northgate High", "seat": "belt", "drivers": ["Dan"], "ready_at": "07:30", "gate_opens": "08:00", "due_by": "08:25", "ride_limit_minutes": 35, "home_alone_minutes": 10}
  ],
  "travel_together": [["Mia", "Leo"]]
}
