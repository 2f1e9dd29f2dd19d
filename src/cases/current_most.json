{
  "opens": "09:00",
  "target": {"percent": 80, "within_seconds": 20},
  "topics": [
    {"name": "help", "calls": [10, 10], "handling_seconds": 240, "patience_seconds": 90}
  ],
  "shifts": [
    {"name": "one", "hours": ["09:00-09:30"], "topics": ["help"], "available": 6000, "current": 6000},
    {"name": "two", "hours": ["09:00-09:15"], "topics": ["help"], "available": 4000, "current": 4000}
  ]
}
