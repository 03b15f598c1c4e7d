{
  "home": "Home",
  "places": [
    {"name": "Home", "latitude": 52.6, "longitude": -1.15},
    {"name": "Oakfield Primary", "latitude": 52.628, "longitude": -1.118}
  ],
  "cars": [
    {"name": "the van", "seats": [{"name": "seat 1", "fits": ["size 1"]}, {"name": "seat 2", "fits": ["size 2"]}, {"name": "seat 3", "fits": ["size 3"]}, {"name": "seat 4", "fits": ["size 4"]}, {"name": "seat 5", "fits": ["size 5"]}, {"name": "seat 6", "fits": ["size 6"]}]},
    {"name": "the minibus", "seats": [{"name": "seat 1", "fits": ["size 1"]}, {"name": "seat 2", "fits": ["size 2"]}, {"name": "seat 3", "fits": ["size 3"]}, {"name": "seat 4", "fits": ["size 4"]}, {"name": "seat 5", "fits": ["size 5"]}, {"name": "seat 6", "fits": ["size 6"]}]}
  ],
  "adults": [
    {"name": "Dan", "cars": ["the van"], "free_from": "07:15", "back_by": "09:30"},
    {"name": "Ruth", "cars": ["the van", "the minibus"], "free_from": "07:15", "back_by": "09:30"},
    {"name": "Gran", "cars": ["the van", "the minibus"], "free_from": "07:15", "back_by": "09:30"},
    {"name": "Grandad", "cars": ["the van", "the minibus"], "free_from": "07:15", "back_by": "09:30"},
    {"name": "Jo", "cars": ["the van", "the minibus"], "free_from": "07:15", "back_by": "09:30"},
    {"name": "Sam", "cars": ["the van", "the minibus"], "free_from": "07:15", "back_by": "09:30"}
  ],
  "children": [
    {"name": "Mia", "to": "Oakfield Primary", "seat": "size 1", "drivers": ["Dan", "Ruth", "Gran", "Grandad", "Jo", "Sam"], "ready_at": "07:30", "gate_opens": "08:30", "due_by": "08:50", "ride_limit_minutes": 40},
    {"name": "Leo", "to": "Oakfield Primary", "seat": "size 2", "drivers": ["Dan", "Ruth", "Gran", "Grandad", "Jo", "Sam"], "ready_at": "07:30", "gate_opens": "08:30", "due_by": "08:50", "ride_limit_minutes": 40},
    {"name": "Jordan", "to": "Oakfield Primary", "seat": "size 3", "drivers": ["Dan", "Ruth", "Gran", "Grandad", "Jo", "Sam"], "ready_at": "07:30", "gate_opens": "08:30", "due_by": "08:50", "ride_limit_minutes": 40},
    {"name": "Amara", "to": "Oakfield Primary", "seat": "size 4", "drivers": ["Dan", "Ruth", "Gran", "Grandad", "Jo", "Sam"], "ready_at": "07:30", "gate_opens": "08:30", "due_by": "08:50", "ride_limit_minutes": 40},
    {"name": "Kai", "to": "Oakfield Primary", "seat": "size 5", "drivers": ["Dan", "Ruth", "Gran", "Grandad", "Jo", "Sam"], "ready_at": "07:30", "gate_opens": "08:30", "due_by": "08:50", "ride_limit_minutes": 40},
    {"name": "Ivy", "to": "Oakfield Primary", "seat": "size 6", "drivers": ["Dan"], "ready_at": "07:30", "gate_opens": "08:30", "due_by": "08:50", "ride_limit_minutes": 40}
  ],
  "travel_together": [["Mia", "Leo", "Jordan", "Amara", "Kai"]]
}
