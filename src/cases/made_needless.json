{
  "opens": "09:00",
  "target": { "percent": 90, "within_seconds": 20 },
  "topics": [
    { "name": "billing", "calls": [8, 4, 4, 8], "handling_seconds": 240, "patience_seconds": 90 },
    { "name": "repairs", "calls": [4, 2, 2, 4], "handling_seconds": 420, "patience_seconds": 180 }
  ],
  "shifts": [
    { "name": "billing", "hours": ["09:00-11:00"], "topics": ["billing"], "available": 3 },
    { "name": "repairs", "hours": ["09:00-11:00"], "topics": ["repairs"], "available": 4 },
    { "name": "senior", "hours": ["09:00-10:30"], "topics": ["billing", "repairs"], "available": 3 },
    { "name": "early billing", "hours": ["09:00-10:30"], "topics": ["billing"], "available": 3 }
  ]
}
