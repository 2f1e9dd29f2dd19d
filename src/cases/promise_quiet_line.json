{
  "opens": "09:00",
  "target": {"percent": 80, "within_seconds": 20},
  "promises": [
    {"name": "steady", "percent": 90, "within_seconds": 20, "each_half_hour": true}
  ],
  "topics": [
    {"name": "billing", "calls": [1, 1, 1, 1], "handling_seconds": 240, "patience_seconds": 90},
    {"name": "sales", "calls": [2, 2, 2, 2], "handling_seconds": 300, "patience_seconds": 45}
  ],
  "shifts": [
    {"name": "billing", "hours": ["09:00-11:00"], "topics": ["billing"], "available": 1},
    {"name": "sales", "hours": ["09:00-11:00"], "topics": ["sales"], "available": 2},
    {"name": "senior", "hours": ["09:00-11:00"], "topics": ["billing", "sales"], "available": 4},
    {"name": "early", "hours": ["09:00-10:00"], "topics": ["billing"], "available": 2},
    {"name": "late", "hours": ["10:00-11:00"], "topics": ["billing", "sales"], "available": 3}
  ]
}
