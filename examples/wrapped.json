{
  "screens": [
    {"name": "laptop", "usable": {"x": 0, "y": 30, "width": 1920, "height": 1050}}
  ],
  "windows": [
    {"name": "editor", "screen": "right", "priority": 9, "min_width": 1400, "min_height": 600,
     "frame": {"x": 1920, "y": 0, "width": 2560, "height": 1440}},
    {"name": "chat", "screen": "left", "priority": 3, "min_width": 1120, "min_height": 450,
     "frame": {"x": -1120, "y": 0, "width": 1120, "height": 1080}},
    {"name": "mail", "screen": "left", "priority": 5, "min_width": 800, "min_height": 450,
     "frame": {"x": -1920, "y": 0, "width": 800, "height": 1080}}
  ]
}
