{"time": "2026-12-01T00:04:00Z", "listener": "7f3a", "agent": "Player/1.0", "method": "GET", "path": "/tides.mp3", "status": 206, "offset": 700000, "bytes": 500000}
{"time": "2026-12-01T00:05:00Z", "listener": "c901", "agent": "Player/1.0", "method": "GET", "path": "/tides.mp3", "status": 206, "offset": 0, "bytes": 800000}
{"time": "2026-12-01T00:06:00Z", "listener": "52be", "agent": "ExampleBot/2.1", "method": "GET", "path": "/tides.mp3", "status": 206, "offset": 0, "bytes": 29000000}
