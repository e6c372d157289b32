{"logs": [{"hour": "2026-12-01T00", "sha256": "441da5c0848f7f91c69ee0cc2aaaf7f05b1113f6d4bf16e0cebb255064cd7d52"}]}
