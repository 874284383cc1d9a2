{
  "cycles": 120,
  "faults": [
    { "type": "reset", "computer": "obc-a", "at": 10 },
    { "type": "fail", "computer": "obc-b", "at": 30 },
    { "type": "miss", "to": "payload", "at": 34, "cycles": 2 },
    { "type": "cut", "computer": "obc-a", "device": "heaters", "at": 60, "cycles": 20 },
    { "type": "fail", "computer": "payload", "at": 100 }
  ]
}
