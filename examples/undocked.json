{
  "screens": [
    {"name": "laptop", "usable": {"x": 1920, "y": 30, "width": 1920, "height": 1050}}
  ],
  "windows": [
    {"name": "editor", "screen": "laptop", "priority": 9, "min_width": 640, "min_height": 400,
     "frame": {"x": 1920, "y": 30, "width": 1920, "height": 750}},
    {"name": "terminal", "screen": "laptop", "priority": 8, "min_width": 400, "min_height": 200,
     "frame": {"x": 1920, "y": 780, "width": 1920, "height": 300}},
    {"name": "browser", "screen": "right", "priority": 7, "min_width": 700, "min_height": 400,
     "frame": {"x": 3840, "y": 0, "width": 1400, "height": 1080}},
    {"name": "music", "screen": "right", "priority": 1, "min_width": 400, "min_height": 300,
     "frame": {"x": 5240, "y": 0, "width": 520, "height": 1080}},
    {"name": "mail", "screen": "left", "priority": 5, "min_width": 500, "min_height": 400,
     "frame": {"x": 0, "y": 0, "width": 1920, "height": 600}},
    {"name": "chat", "screen": "left", "priority": 6, "min_width": 360, "min_height": 300,
     "frame": {"x": 0, "y": 600, "width": 1920, "height": 480}}
  ]
}
