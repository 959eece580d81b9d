{
  "id": "mill-radio",
  "interview": "mill",
  "edits": [
    {"clips": [{"start_ms": 600000, "end_ms": 615000}, {"start_ms": 0, "end_ms": 45000}]}
  ],
  "passages": [
    {"time": {"start_ms": 0, "end_ms": 15000}, "speaker": "Hélène Tremblay",
     "text": "You could hear the whistle from across the river. I still wake at ten to six."},
    {"time": {"start_ms": 15000, "end_ms": 20000}, "speaker": "Interviewer",
     "text": "Hélène, how old were you when you started at the mill?"},
    {"time": {"start_ms": 20000, "end_ms": 35000}, "speaker": "Hélène Tremblay",
     "text": "Fifteen. The foreman said, « Hélène, t'es trop petite », and he found me a crate to stand on."},
    {"time": {"start_ms": 35000, "end_ms": 50000}, "speaker": "Hélène Tremblay",
     "text": "It was my brother who started the fire, you know."},
    {"time": {"start_ms": 50000, "end_ms": 60000}, "speaker": "Hélène Tremblay",
     "text": "We were back at work by the spring."}
  ]
}
