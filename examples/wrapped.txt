Screen laptop, 1920x1050 at 0,30

window              splits              old grid
editor              1920x600 at 0,480   960x525 at 0,30
chat                1120x450 at 800,30  960x525 at 960,30
mail                800x450 at 0,30     1920x525 at 0,555

disturbance         330%                446%
  from moving       49%                 76%
  from resizing     281%                370%
pairs out of order  2                   3
below minimum size  0                   2
minimized           0                   0

Wrapped to show chat.
Wrapped to show mail.
