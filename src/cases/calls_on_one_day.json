{
  "opens": "09:00",
  "target": {"percent": 80, "within_seconds": 20},
  "topics": [
    {"name": "help", "calls": [0.4, 0.4], "handling_seconds": 240, "patience_seconds": 90}
  ],
  "shifts": [
    {"name": "desk", "hours": ["09:00-10:00"], "topics": ["help"], "available": 2}
  ]
}
