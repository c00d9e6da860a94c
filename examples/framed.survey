# An eight-pointed star, whose straps run on to a frame.
tuck
width 20
loop 0,0 300,0 300,300 0,300
width 12
line 0,100 300,100
line 0,200 300,200
line 100,0 100,300
line 200,0 200,300
line 0,229.3 229.3,0
line 70.7,300 300,70.7
line 0,70.7 229.3,300
line 70.7,0 300,229.3
over 100,100 toward 200,100
