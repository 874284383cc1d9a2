{
  "computers": [
    { "name": "obc-a", "budget": 100, "devices": ["wheels", "star-tracker", "battery", "radio", "heaters"] },
    { "name": "obc-b", "budget": 100, "devices": ["wheels", "star-tracker", "battery", "radio", "camera", "x-band"] },
    { "name": "payload", "budget": 90, "devices": ["battery", "heaters", "camera", "x-band", "magnetometer"] }
  ],
  "functions": [
    {
      "name": "power",
      "essential": true,
      "tasks": [{ "name": "charge", "cost": 15, "devices": ["battery"], "standbys": 1, "standby_cost": 5, "warmup": 2 }]
    },
    {
      "name": "attitude",
      "essential": true,
      "tasks": [
        { "name": "estimate", "cost": 25, "devices": ["star-tracker"], "standbys": 1, "standby_cost": 5, "warmup": 8 },
        { "name": "steer", "cost": 20, "devices": ["wheels"], "standbys": 1, "standby_cost": 5, "warmup": 2 }
      ]
    },
    {
      "name": "command",
      "essential": true,
      "tasks": [{ "name": "uplink", "cost": 20, "devices": ["radio"], "warmup": 3 }]
    },
    { "name": "thermal", "tasks": [{ "name": "heat", "cost": 15, "devices": ["heaters"] }] },
    {
      "name": "imaging",
      "tasks": [
        { "name": "capture", "cost": 30, "devices": ["camera"], "warmup": 4, "period": 3, "phase": 0 },
        { "name": "compress", "cost": 40, "period": 3, "phase": 1 }
      ]
    },
    { "name": "downlink", "tasks": [{ "name": "transmit", "cost": 35, "devices": ["x-band"], "period": 3, "phase": 2 }] },
    { "name": "science", "tasks": [{ "name": "sample", "cost": 20, "devices": ["magnetometer"] }] }
  ],
  "shed_order": ["science", "imaging", "downlink", "thermal"]
}
