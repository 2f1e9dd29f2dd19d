{
  "opens": "09:00",
  "target": { "percent": 80, "within_seconds": 20 },
  "topics": [
    { "name": "billing", "calls": [8, 12, 4, 12], "handling_seconds": 240, "patience_seconds": 90 },
    { "name": "repairs", "calls": [4, 2, 12, 12], "handling_seconds": 420, "patience_seconds": 180 }
  ],
  "shifts": [
    { "name": "billing", "hours": ["09:00-11:00"], "topics": ["billing"], "available": 4 },
    { "name": "repairs", "hours": ["09:00-11:00"], "topics": ["repairs"], "available": 3 },
    { "name": "senior", "hours": ["09:00-10:30"], "topics": ["billing", "repairs"], "available": 3 },
    { "name": "early", "hours": ["09:00-10:00"], "topics": ["billing", "repairs"], "available": 2 }
  ]
}
