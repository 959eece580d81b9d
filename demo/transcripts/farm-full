{
  "id": "farm-full",
  "interview": "farm",
  "edits": [],
  "passages": [
    {"time": {"start_ms": 0, "end_ms": 8000}, "speaker": "Ivan Koval", "text": "We grew flax."}
  ]
}
