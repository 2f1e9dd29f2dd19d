{
  "opens": "09:00",
  "target": {"percent": 80, "within_seconds": 20},
  "topics": [
    {"name": "help", "calls": [0.001, 10, 0, 10], "handling_seconds": 240, "patience_seconds": 90},
    {"name": "alarm", "calls": [0, 0.001, 0.001, 0], "handling_seconds": 240, "patience_seconds": 90},
    {"name": "old", "calls": [0, 0, 0, 0], "handling_seconds": 240, "patience_seconds": 90}
  ],
  "shifts": [
    {"name": "desk", "hours": ["09:00-10:00"], "topics": ["help", "alarm"], "available": 2}
  ],
  "promises": [
    {"name": "steady", "percent": 70, "each_half_hour": true},
    {"name": "alarms hourly", "percent": 90, "topic": "alarm", "each_half_hour": true},
    {"name": "alarms", "percent": 90, "topic": "alarm"},
    {"name": "old", "percent": 90, "topic": "old", "each_half_hour": true}
  ]
}
