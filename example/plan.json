{
  "tester": "127.0.0.1:7400",
  "fixtures": [
    {"name": "usb-a", "address": "127.0.0.1:7401", "relay": 1,
     "cycles": 2000, "discharge_every": 500, "limit_milliohms": 30},
    {"name": "usb-b", "address": "127.0.0.1:7402", "relay": 2,
     "cycles": 3000, "discharge_every": 1000, "limit_milliohms": 12.5},
    {"name": "hdmi", "address": "127.0.0.1:7403", "relay": 3,
     "cycles": 1000, "discharge_every": 400, "limit_milliohms": 30}
  ]
}
