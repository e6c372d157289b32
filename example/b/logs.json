{"logs": [{"hour": "2026-12-01T00", "sha256": "3b1c168c1dc681561f4c80a019706c4f4785d871dcd8531976af9ef10f869ec9"}]}
