{
  "home": "Home",
  "places": [
    {"name": "Home", "latitude": 52.6, "longitude": -1.15},
    {"name": "Gran's", "latitude": 52.62, "longitude": -1.131},
    {"name": "Riverside", "latitude": 52.575, "longitude": -1.205}
  ],
  "cars": [
    {"name": "the car", "seats": [{"name": "left", "fits": ["belt"]}, {"name": "right", "fits": ["belt"]}]}
  ],
  "adults": [
    {"name": "Dan", "cars": ["the car"], "free_from": "07:15", "back_by": "09:30"}
  ],
  "children": [
    {"name": "Leo", "from": "Gran's", "to": "Home", "seat": "belt", "drivers": ["Dan"], "home_alone_minutes": 0, "ready_at": "07:30", "gate_opens": "07:30", "due_by": "09:30", "ride_limit_minutes": 20},
    {"name": "Mia", "from": "Gran's", "to": "Riverside", "seat": "belt", "drivers": ["Dan"], "ready_at": "07:30", "gate_opens": "08:00", "due_by": "08:50", "ride_limit_minutes": 30}
  ],
  "travel_together": [["Leo", "Mia"]]
}
