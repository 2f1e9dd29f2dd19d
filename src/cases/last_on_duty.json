{
  "opens": "16:00",
  "target": {"percent": 80, "within_seconds": 20},
  "topics": [
    {"name": "help", "calls": [30, 30, 30, 30], "handling_seconds": 240, "patience_seconds": 90},
    {"name": "outage", "calls": [0, 0, 4, 4], "handling_seconds": 240, "patience_seconds": 90}
  ],
  "shifts": [
    {"name": "day", "hours": ["09:00-17:00"], "topics": ["help", "outage"], "available": 8, "current": 8},
    {"name": "late", "hours": ["17:00-21:00"], "topics": ["help"], "available": 8, "current": 8},
    {"name": "outage desk", "hours": ["17:00-01:00"], "topics": ["outage"], "available": 2, "current": 2}
  ]
}
