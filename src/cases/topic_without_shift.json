{
  "opens": "09:00",
  "target": {"percent": 80, "within_seconds": 20},
  "topics": [
    {"name": "help", "calls": [10, 10], "handling_seconds": 240, "patience_seconds": 90},
    {"name": "sales", "calls": [5, 5], "handling_seconds": 240, "patience_seconds": 90}
  ],
  "shifts": [
    {"name": "desk", "hours": ["09:00-10:00"], "topics": ["help"], "available": 20}
  ]
}
