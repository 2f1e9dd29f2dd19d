{
  "opens": "09:00",
  "target": {"percent": 80, "within_seconds": 20},
  "topics": [
    {"name": "help", "calls": [20, 20, 20, 20], "handling_seconds": 240, "patience_seconds": 90},
    {"name": "alarm", "calls": [0.1, 0.1, 0.1, 0.01], "handling_seconds": 240, "patience_seconds": 90}
  ],
  "shifts": [
    {"name": "desk", "hours": ["09:00-11:00"], "topics": ["help"], "available": 8},
    {"name": "alarm", "hours": ["09:00-10:30"], "topics": ["alarm"], "available": 3}
  ],
  "promises": [
    {"name": "alarms", "percent": 90, "topic": "alarm", "each_half_hour": true}
  ]
}
