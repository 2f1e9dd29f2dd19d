{
  "opens": "09:00",
  "target": {"percent": 66, "within_seconds": 20},
  "promises": [
    {"name": "sales all morning", "percent": 75, "within_seconds": 30, "topic": "sales", "each_half_hour": true},
    {"name": "billing answered", "percent": 85, "topic": "billing", "each_half_hour": false}
  ],
  "topics": [
    {"name": "billing", "calls": [8, 8, 4, 8], "handling_seconds": 240, "patience_seconds": 90},
    {"name": "sales", "calls": [6, 4, 4, 4], "handling_seconds": 300, "patience_seconds": 45}
  ],
  "shifts": [
    {"name": "billing", "hours": ["09:00-11:00"], "topics": ["billing"], "available": 9},
    {"name": "early sales", "hours": ["09:00-10:00"], "topics": ["sales"], "available": 5}
  ]
}
