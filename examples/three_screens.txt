Screen laptop, 1000x600 at 0,0

window              splits           old grid
mail                1000x600 at 0,0  500x300 at 0,0
chat                minimized        500x300 at 500,0
clock               minimized        1000x300 at 0,300

disturbance         0%               264%
  from moving       0%               64%
  from resizing     0%               200%
pairs out of order  0                3
below minimum size  0                2
minimized           2                0

Minimized chat: no splits fit it in with the windows kept before it.
Minimized clock: a window of higher priority was left out.

Screen projector, 800x600 at 0,-2000: no windows

Screen desk, 2000x1000 at 1000,0

window              splits               old grid
editor              1500x1000 at 1000,0  1000x500 at 1000,0
video               minimized            1000x500 at 2000,0
terminal            500x1000 at 2500,0   2000x500 at 1000,500

disturbance         0%                   314%
  from moving       0%                   31%
  from resizing     0%                   284%
pairs out of order  0                    2
below minimum size  0                    1
minimized           1                    0

Minimized video: its minimum size is larger than the screen.
