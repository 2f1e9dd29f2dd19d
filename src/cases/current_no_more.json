{
  "opens": "09:00",
  "target": {"percent": 80, "within_seconds": 20},
  "topics": [
    {"name": "billing", "calls": [10, 22, 20, 8], "handling_seconds": 240, "patience_seconds": 90, "call_back": {"percent": 40, "after_seconds": 600}},
    {"name": "sales", "calls": [3, 5, 6, 4], "handling_seconds": 300, "patience_seconds": 45}
  ],
  "shifts": [
    {"name": "billing day", "hours": ["09:00-10:00", "10:15-11:00"], "topics": ["billing"], "available": 2, "current": 2},
    {"name": "sales day", "hours": ["09:00-11:00"], "topics": ["sales"], "available": 1, "current": 1},
    {"name": "senior", "hours": ["09:00-11:00"], "topics": ["billing", "sales"], "available": 1, "current": 1},
    {"name": "peak", "hours": ["09:30-10:30"], "topics": ["billing", "sales"], "available": 0, "current": 0}
  ]
}
