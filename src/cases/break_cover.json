{
  "opens": "09:00",
  "target": {"percent": 65, "within_seconds": 20},
  "topics": [
    {"name": "help", "calls": [10, 10, 10, 0], "handling_seconds": 240, "patience_seconds": 90}
  ],
  "shifts": [
    {"name": "main", "hours": ["09:00-09:40", "09:45-10:30"], "topics": ["help"], "available": 6, "current": 6},
    {"name": "break cover", "hours": ["09:30-10:00"], "topics": ["help"], "available": 2, "current": 2},
    {"name": "late", "hours": ["10:30-11:00"], "topics": ["help"], "available": 1, "current": 1}
  ]
}
