{
  "home": "Home",
  "places": [
    {"name": "Home", "latitude": 52.6, "longitude": -1.15},
    {"name": "Oakfield", "latitude": 52.628, "longitude": -1.118},
    {"name": "Riverside", "latitude": 52.575, "longitude": -1.205},
    {"name": "Nursery", "latitude": 52.62, "longitude": -1.131}
  ],
  "cars": [
    {"name": "the car", "seats": [{"name": "front", "fits": ["belt"]}, {"name": "rear", "fits": ["booster"]}]}
  ],
  "adults": [
    {"name": "Dan", "cars": ["the car"], "free_from": "07:15", "back_by": "09:30"}
  ],
  "children": [
    {"name": "Kai", "from": "Nursery", "to": "Home", "seat": "belt", "drivers": ["Dan"], "ready_at": "07:00", "gate_opens": "07:00", "due_by": "07:40", "ride_limit_minutes": 30, "home_alone_minutes": 1440},
    {"name": "Leo", "from": "Nursery", "to": "Oakfield", "seat": "belt", "drivers": ["Dan"], "ready_at": "07:30", "gate_opens": "08:10", "due_by": "08:10", "ride_limit_minutes": 10, "home_alone_minutes": null},
    {"name": "Mia", "to": "Riverside", "seat": "booster", "drivers": ["Dan"], "ready_at": "08:45", "gate_opens": "08:45", "due_by": "09:15", "ride_limit_minutes": 30}
  ]
}
