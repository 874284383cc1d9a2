{ "cycles": 40, "faults": [{ "type": "fail", "computer": "a", "at": 10 }] }
