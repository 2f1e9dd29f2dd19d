{
  "opens": "09:00",
  "target": {"percent": 99, "within_seconds": 20},
  "topics": [
    {"name": "tickets", "calls": [300, 0, 0, 0, 0, 0, 0, 0, 0, 0, 0, 0, 0, 0, 0, 0], "handling_seconds": 240, "patience_seconds": 600}
  ],
  "shifts": [
    {"name": "desk", "hours": ["09:00-17:00"], "topics": ["tickets"], "available": 50, "current": 50}
  ]
}
