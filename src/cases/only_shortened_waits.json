{
  "opens": "09:00",
  "target": { "percent": 20, "within_seconds": 20 },
  "topics": [
    { "name": "claims", "calls": [60, 30, 30, 30], "handling_seconds": 300, "patience_seconds": 50000 },
    { "name": "orders", "calls": [40, 40, 40, 40], "handling_seconds": 360, "patience_seconds": 50000 }
  ],
  "shifts": [
    { "name": "north", "hours": ["09:30-11:00"], "topics": ["claims"], "available": 2 },
    { "name": "south", "hours": ["09:30-11:00"], "topics": ["claims"], "available": 1 },
    { "name": "orders desk", "hours": ["09:30-11:00"], "topics": ["orders"], "available": 16 }
  ]
}
