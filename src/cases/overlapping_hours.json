{
  "opens": "23:00",
  "target": {"percent": 80, "within_seconds": 20},
  "topics": [
    {"name": "help", "calls": [6, 6], "handling_seconds": 240, "patience_seconds": 90}
  ],
  "shifts": [
    {"name": "night", "hours": ["22:00-06:00", "05:30-07:00"], "topics": ["help"], "available": 2}
  ]
}
