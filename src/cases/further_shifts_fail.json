{
  "opens": "09:00",
  "target": { "percent": 99, "within_seconds": 20 },
  "topics": [
    { "name": "help", "calls": [1, 2, 2, 1], "handling_seconds": 300, "patience_seconds": 120 }
  ],
  "shifts": [
    { "name": "early", "hours": ["09:00-10:30"], "topics": ["help"], "available": 6 }
  ]
}
