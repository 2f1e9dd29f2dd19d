{
  "opens": "09:00",
  "target": { "percent": 80, "within_seconds": 20 },
  "topics": [
    { "name": "billing", "calls": [8, 16, 12, 4], "handling_seconds": 240, "patience_seconds": 90, "call_back": { "percent": 40, "after_seconds": 300 } },
    { "name": "repairs", "calls": [2, 2, 2, 8], "handling_seconds": 420, "patience_seconds": 180 }
  ],
  "shifts": [
    { "name": "billing", "hours": ["09:00-11:00"], "topics": ["billing"], "available": 4 },
    { "name": "early", "hours": ["09:00-10:00"], "topics": ["billing", "repairs"], "available": 2 },
    { "name": "late", "hours": ["10:00-11:00"], "topics": ["billing", "repairs"], "available": 3 },
    { "name": "late repairs", "hours": ["09:30-11:00"], "topics": ["repairs"], "available": 2 }
  ]
}
