Screen laptop, 1920x1050 at 0,0

window              splits              old grid
mail                300x1050 at 0,0     960x525 at 0,0
chat                400x1050 at 300,0   960x525 at 960,0
editor              1220x1050 at 700,0  1920x525 at 0,525

disturbance         152%                284%
  from moving       25%                 42%
  from resizing     127%                242%
pairs out of order  0                   2
below minimum size  0                   3
minimized           0                   0
