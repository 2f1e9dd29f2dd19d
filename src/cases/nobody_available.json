{
  "opens": "09:00",
  "target": {"percent": 80, "within_seconds": 20},
  "topics": [
    {"name": "help", "calls": [6, 6], "handling_seconds": 240, "patience_seconds": 600}
  ],
  "shifts": [
    {"name": "desk", "hours": ["09:00-10:00"], "topics": ["help"], "available": 0}
  ],
  "promises": [
    {"name": "answered", "percent": 50}
  ]
}
