{
  "screens": [
    {"name": "laptop", "usable": {"x": 0, "y": 0, "width": 1000, "height": 600}},
    {"name": "projector", "usable": {"x": 0, "y": -2000, "width": 800, "height": 600}},
    {"name": "desk", "usable": {"x": 1000, "y": 0, "width": 2000, "height": 1000}}
  ],
  "windows": [
    {"name": "editor", "screen": "desk", "priority": 9,
     "frame": {"x": 1000, "y": 0, "width": 1500, "height": 1000}},
    {"name": "mail", "screen": "laptop", "priority": 5, "min_width": 600,
     "frame": {"x": 0, "y": 0, "width": 1000, "height": 600}},
    {"name": "chat", "screen": "left", "priority": 4, "min_width": 600,
     "frame": {"x": -1000, "y": 0, "width": 1000, "height": 600}},
    {"name": "video", "screen": "right", "priority": 7, "min_height": 1080,
     "frame": {"x": 3000, "y": 0, "width": 1000, "height": 1000}},
    {"name": "clock", "screen": "left",
     "frame": {"x": -2000, "y": 0, "width": 1000, "height": 600}},
    {"name": "terminal", "screen": "desk",
     "frame": {"x": 2500, "y": 0, "width": 500, "height": 1000}}
  ]
}
