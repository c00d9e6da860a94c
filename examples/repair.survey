# A plait that has lost 120 mm. The same pattern survives 180 mm to the left.
width 10
line 0,30 60,-30 120,30 180,-30 221,11
line 0,-30 60,30 120,-30 180,30 229,-17
line 351,22 360,30 420,-30
line 372,-18 420,30
over 30,0 toward 60,30
loss 225,-45 290,-55 345,-40 345,40 280,55 225,45
copy 90,0 toward 150,0 onto 270,0 toward 330,0
