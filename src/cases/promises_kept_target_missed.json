{
  "opens": "09:00",
  "target": {"percent": 95, "within_seconds": 20},
  "promises": [
    {"name": "quick sales", "percent": 100, "within_seconds": 0, "topic": "sales", "each_half_hour": true},
    {"name": "steady", "percent": 62.5, "within_seconds": 60, "each_half_hour": true}
  ],
  "topics": [
    {"name": "billing", "calls": [12, 0, 12, 8], "handling_seconds": 240, "patience_seconds": 90},
    {"name": "sales", "calls": [0, 0, 0, 0], "handling_seconds": 300, "patience_seconds": 45}
  ],
  "shifts": [
    {"name": "senior", "hours": ["09:00-11:00"], "topics": ["billing", "sales"], "available": 2}
  ]
}
