{
  "tick_ms": 100, "duration_ms": 1000, "ramp_ms": 200,
  "axes": [
    {
      "name": "left", "from_mm": 0, "to_mm": 160, "min_mm": 0, "max_mm": 500,
      "deceleration_mm_s2": 1000, "silence_ms": 250
    },
    {
      "name": "right", "from_mm": 0, "to_mm": 160, "min_mm": 0, "max_mm": 500,
      "deceleration_mm_s2": 1000, "silence_ms": 250, "arguments": ["--fault-at", "5"]
    }
  ]
}
