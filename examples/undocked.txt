Screen laptop, 1920x1050 at 1920,30

window              old grid
editor              640x525 at 1920,30
terminal            640x525 at 2560,30
browser             640x525 at 3200,30
music               640x525 at 1920,555
mail                640x525 at 2560,555
chat                640x525 at 3200,555

disturbance         173%
  from moving       65%
  from resizing     108%
pairs out of order  10
below minimum size  1
minimized           0
