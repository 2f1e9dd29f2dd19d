{
  "opens": "09:00",
  "target": {"percent": 70, "within_seconds": 20},
  "topics": [
    {"name": "help", "calls": [20, 20, 20], "handling_seconds": 240, "patience_seconds": 90},
    {"name": "refunds", "calls": [0, 0, 1], "handling_seconds": 240, "patience_seconds": 90},
    {"name": "old", "calls": [0, 0, 0], "handling_seconds": 240, "patience_seconds": 90}
  ],
  "shifts": [
    {"name": "desk", "hours": ["09:00-10:30"], "topics": ["help"], "available": 6, "current": 5},
    {"name": "early refunds", "hours": ["09:00-10:00"], "topics": ["refunds"], "available": 2, "current": 2},
    {"name": "old line", "hours": ["09:00-10:30"], "topics": ["old"], "available": 1, "current": 1}
  ]
}
