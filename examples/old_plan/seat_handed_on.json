{
  "home": "Home",
  "places": [
    {"name": "Home", "latitude": 52.6, "longitude": -1.15},
    {"name": "Nursery", "latitude": 52.62, "longitude": -1.131},
    {"name": "School", "latitude": 52.628, "longitude": -1.118}
  ],
  "cars": [
    {"name": "the car", "seats": [{"name": "front", "fits": ["belt"]}, {"name": "rear", "fits": ["booster"]}]}
  ],
  "adults": [
    {"name": "Dan", "cars": ["the car"], "free_from": "07:15", "back_by": "09:30"}
  ],
  "children": [
    {"name": "Leo", "to": "Nursery", "seat": "booster", "drivers": ["Dan"], "ready_at": "07:30", "gate_opens": "08:00", "due_by": "09:00", "ride_limit_minutes": 30},
    {"name": "Mia", "from": "Nursery", "to": "School", "seat": "booster", "drivers": ["Dan"], "ready_at": "07:30", "gate_opens": "08:00", "due_by": "09:00", "ride_limit_minutes": 30}
  ]
}
