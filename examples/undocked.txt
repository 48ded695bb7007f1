Screen laptop, 1920x1050 at 1920,30

window              splits               old grid
editor              640x750 at 2500,30   640x525 at 1920,30
terminal            640x300 at 2500,780  640x525 at 2560,30
browser             700x1050 at 3140,30  640x525 at 3200,30
music               minimized            640x525 at 1920,555
mail                580x583 at 1920,30   640x525 at 2560,555
chat                580x467 at 1920,613  640x525 at 3200,555

disturbance         27%                  173%
  from moving       6%                   65%
  from resizing     21%                  108%
pairs out of order  0                    10
below minimum size  0                    1
minimized           1                    0

Minimized music: no splits fit it in with the windows kept before it.
