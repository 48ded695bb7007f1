{
  "screens": [
    {"name": "laptop", "usable": {"x": 0, "y": 0, "width": 1920, "height": 1050}}
  ],
  "windows": [
    {"name": "mail", "min_width": 300, "min_height": 600,
     "frame": {"x": -7, "y": 0, "width": 2574, "height": 1087}},
    {"name": "chat", "min_width": 400, "min_height": 600,
     "frame": {"x": 2553, "y": 0, "width": 974, "height": 1087}},
    {"name": "editor", "min_width": 1220, "min_height": 600,
     "frame": {"x": 3513, "y": 0, "width": 1294, "height": 1087}}
  ]
}
