{
  "threshold": {"seconds": 60},
  "window_hours": 24,
  "robots": ["ExampleBot", "curl/"],
  "other_files": [".jpg", ".xml"],
  "editions": [
    {"episode": "tides", "path": "/tides.mp3", "seconds": 1800, "audio": [{"start": 200000, "end": 29000000}]},
    {"episode": "tides", "path": "/tides-low.mp3", "seconds": 1800, "audio": [{"start": 4096, "end": 14404096}]}
  ],
  "releases": [{"episode": "tides", "show": "Coast", "published": "2026-11-30T19:00:00-05:00"}]
}
