{
  "opens": "23:15",
  "target": {"percent": 72.5, "within_seconds": 20},
  "topics": [
    {"name": "help", "calls": [12, 9, 6, 3], "handling_seconds": 240, "patience_seconds": 90, "call_back": {"percent": 40, "after_seconds": 300}}
  ],
  "shifts": [
    {"name": "all day", "hours": ["08:00-08:00"], "topics": ["help"], "available": 1, "current": 1},
    {"name": "night", "hours": ["22:00-00:05", "00:20-06:00"], "topics": ["help"], "available": 3}
  ],
  "promises": [
    {"name": "steady", "percent": 55, "within_seconds": 20, "each_half_hour": true}
  ]
}
