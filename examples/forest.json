{
  "tick_ms": 20,
  "duration_ms": 4000,
  "ramp_ms": 1500,
  "axes": [
    {
      "name": "upstage",
      "from_mm": 8000, "to_mm": 5000, "min_mm": 500, "max_mm": 9000,
      "deceleration_mm_s2": 1000, "silence_ms": 250
    },
    {
      "name": "center",
      "from_mm": 8000, "to_mm": 5500, "min_mm": 500, "max_mm": 9000,
      "deceleration_mm_s2": 1500, "silence_ms": 250,
      "arguments": ["--fault-at", "90"]
    },
    {
      "name": "downstage",
      "from_mm": 2000, "to_mm": 4000, "min_mm": 2000, "max_mm": 4000,
      "deceleration_mm_s2": 2000, "silence_ms": 250
    }
  ]
}
