{
  "opens": "09:00",
  "target": {"percent": 99, "within_seconds": 20},
  "topics": [
    {"name": "tickets", "calls": [200, 10, 10, 10], "handling_seconds": 60, "patience_seconds": 90},
    {"name": "parcels", "calls": [5, 5, 120, 70], "handling_seconds": 60, "patience_seconds": 90}
  ],
  "shifts": [
    {"name": "desk", "hours": ["09:00-11:00"], "topics": ["tickets", "parcels"], "available": 16, "current": 16}
  ],
  "promises": [
    {"name": "tickets answered", "percent": 99, "topic": "tickets"},
    {"name": "all answered", "percent": 97}
  ]
}
