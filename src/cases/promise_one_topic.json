{
  "opens": "09:00",
  "target": {"percent": 80, "within_seconds": 20},
  "promises": [
    {"name": "quick sales", "percent": 90, "within_seconds": 10, "topic": "sales"}
  ],
  "topics": [
    {"name": "billing", "calls": [12, 4, 8, 8], "handling_seconds": 240, "patience_seconds": 90},
    {"name": "sales", "calls": [4, 4, 6, 4], "handling_seconds": 300, "patience_seconds": 45}
  ],
  "shifts": [
    {"name": "billing", "hours": ["09:00-11:00"], "topics": ["billing"], "available": 4},
    {"name": "sales", "hours": ["09:00-11:00"], "topics": ["sales"], "available": 2},
    {"name": "senior", "hours": ["09:00-11:00"], "topics": ["billing", "sales"], "available": 3},
    {"name": "early", "hours": ["09:00-10:00"], "topics": ["billing"], "available": 4},
    {"name": "late", "hours": ["10:00-11:00"], "topics": ["billing", "sales"], "available": 4}
  ]
}
