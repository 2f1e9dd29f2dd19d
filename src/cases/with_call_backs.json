{
  "opens": "09:00",
  "target": { "percent": 70, "within_seconds": 20 },
  "topics": [
    { "name": "billing", "calls": [12, 16, 8, 8], "handling_seconds": 240, "patience_seconds": 90, "call_back": { "percent": 40, "after_seconds": 300 } },
    { "name": "repairs", "calls": [8, 12, 4, 4], "handling_seconds": 420, "patience_seconds": 180 }
  ],
  "shifts": [
    { "name": "senior", "hours": ["09:00-10:30"], "topics": ["billing", "repairs"], "available": 3 },
    { "name": "late", "hours": ["10:00-11:00"], "topics": ["billing", "repairs"], "available": 4 },
    { "name": "early billing", "hours": ["09:00-10:30"], "topics": ["billing"], "available": 3 },
    { "name": "late repairs", "hours": ["09:30-11:00"], "topics": ["repairs"], "available": 3 }
  ]
}
