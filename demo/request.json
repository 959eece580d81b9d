{
  "title": "Working Lives on the Ottawa River",
  "audience": "schools",
  "excerpts": [
    {"transcript": "mill-radio"},
    {"transcript": "farm-full", "time": {"start_ms": 0, "end_ms": 60000}}
  ]
}
