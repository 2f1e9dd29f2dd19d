{
  "opens": "08:00",
  "target": { "percent": 80, "within_seconds": 20 },
  "topics": [
    {
      "name": "billing",
      "calls": [14, 22, 34, 42, 44, 40, 36, 32, 30, 30, 32, 34, 32, 28, 26, 24, 22, 18, 14, 10],
      "handling_seconds": 210,
      "patience_seconds": 90,
      "call_back": { "percent": 40, "after_seconds": 900 }
    },
    {
      "name": "repairs",
      "calls": [10, 14, 16, 16, 14, 14, 12, 12, 12, 12, 14, 14, 16, 18, 20, 22, 24, 22, 18, 12],
      "handling_seconds": 420,
      "patience_seconds": 180,
      "call_back": { "percent": 60, "after_seconds": 600 }
    },
    {
      "name": "sales",
      "calls": [2, 3, 4, 6, 6, 8, 8, 10, 12, 12, 10, 8, 6, 6, 6, 6, 8, 8, 6, 4],
      "handling_seconds": 300,
      "patience_seconds": 45
    }
  ],
  "shifts": [
    { "name": "early billing", "hours": ["08:00-12:00", "12:30-16:00"], "topics": ["billing"], "available": 4, "current": 4 },
    { "name": "late billing", "hours": ["10:00-13:30", "14:00-18:00"], "topics": ["billing", "sales"], "available": 3, "current": 2 },
    { "name": "early repairs", "hours": ["08:00-11:30", "12:00-16:00"], "topics": ["repairs"], "available": 4, "current": 4 },
    { "name": "late repairs", "hours": ["10:00-13:00", "13:30-18:00"], "topics": ["repairs"], "available": 4, "current": 3 },
    { "name": "senior", "hours": ["09:00-12:30", "13:00-17:00"], "topics": ["billing", "repairs", "sales"], "available": 2, "current": 1 },
    { "name": "morning cover", "hours": ["08:00-12:00"], "topics": ["billing", "sales"], "available": 3 },
    { "name": "afternoon cover", "hours": ["14:00-18:00"], "topics": ["repairs", "sales"], "available": 3 }
  ]
}
