{
  "computers": [
    { "name": "a", "budget": 10, "devices": ["wheels"] },
    { "name": "b", "budget": 10, "devices": ["wheels", "camera"] }
  ],
  "functions": [
    { "name": "attitude", "essential": true, "tasks": [
      { "name": "steer", "cost": 8, "devices": ["wheels"], "warmup": 2 }] },
    { "name": "imaging", "tasks": [{ "name": "capture", "cost": 6, "devices": ["camera"] }] }
  ],
  "shed_order": ["imaging"]
}
