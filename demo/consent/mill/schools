{
  "interview": "mill",
  "audience": "schools",
  "status": "granted",
  "terms": {
    "restrictions": [{"start_ms": 25000, "end_ms": 28000}],
    "pseudonyms": [
      {"name": "Hélène Tremblay", "replacement": "Claire Roy"},
      {"name": "Hélène", "replacement": "Claire"}
    ],
    "credits": ["Told by Claire Roy. Courtesy of the Valley Oral History Project."]
  }
}
