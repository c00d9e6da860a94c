# Two straps are plaited together, and only their first crossing can still be seen.
width 10
line 0,30 60,-30 120,30 180,-30
line 0,-30 60,30 120,-30 180,30
over 30,0 toward 60,30
