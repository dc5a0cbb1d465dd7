{
  "rooms": [
    {"name": "Atrium", "seats": 40, "equipment": ["screen", "video"]},
    {"name": "Library", "seats": 8, "equipment": ["screen", "video"]},
    {"name": "Nook", "seats": 4}
  ],
  "bookings": [
    {"id": "design-sync", "organizer": "ann", "attendees": 3, "equipment": ["screen"],
     "start": "2027-01-11T09:00", "end": "2027-01-11T10:00",
     "repeat": {"every": "week", "count": 3}, "one_room": true},
    {"id": "check-in", "organizer": "bo", "attendees": 2,
     "start": "2027-01-18T09:30", "end": "2027-01-18T10:00",
     "repeat": {"every": "week", "weekdays": ["mon", "thu"], "until": "2027-01-21"}},
    {"id": "training", "organizer": "dee", "attendees": 20,
     "start": "2027-01-18T09:45", "end": "2027-01-18T12:00"},
    {"id": "party", "organizer": "bo", "attendees": 80,
     "start": "2027-01-22T20:00", "end": "2027-01-23T01:00"}
  ]
}
