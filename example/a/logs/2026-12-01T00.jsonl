{"time": "2026-12-01T00:01:00Z", "listener": "7f3a", "agent": "Player/1.0", "method": "GET", "path": "/tides.mp3", "status": 206, "offset": 0, "bytes": 800000}
{"time": "2026-12-01T00:02:00Z", "listener": "c901", "agent": "Player/1.0", "method": "GET", "path": "/tides.mp3", "status": 206, "offset": 0, "bytes": 800000}
{"time": "2026-12-01T00:03:00Z", "listener": "7f3a", "agent": "Player/1.0", "method": "GET", "path": "/cover.jpg", "status": 206, "offset": 0, "bytes": 90000}
