# A plaster panel of six eight-pointed stars, 720 by 480 mm. The stars are entered one by one, and
# the command finds the straps that run from each into the next.
width 13
border 1.5

loop 240,120 35.1,204.9 120,0 204.9,204.9 0,120 204.9,35.1 120,240 35.1,35.1
loop 480,120 275.1,204.9 360,0 444.9,204.9 240,120 444.9,35.1 360,240 275.1,35.1
loop 720,120 515.1,204.9 600,0 684.9,204.9 480,120 684.9,35.1 600,240 515.1,35.1
loop 240,360 35.1,444.9 120,240 204.9,444.9 0,360 204.9,275.1 120,480 35.1,275.1
loop 480,360 275.1,444.9 360,240 444.9,444.9 240,360 444.9,275.1 360,480 275.1,275.1
loop 720,360 515.1,444.9 600,240 684.9,444.9 480,360 684.9,275.1 600,480 515.1,275.1

# The four-pointed stars between them.
loop 275.1,275.1 240,260.6 204.9,275.1 219.4,240 204.9,204.9 240,219.4 275.1,204.9 260.6,240
loop 515.1,275.1 480,260.6 444.9,275.1 459.4,240 444.9,204.9 480,219.4 515.1,204.9 500.6,240

# The surface only survives in the top left star.
over 95,420 toward 119,410
over 145,420 toward 135,444
over 120,410 toward 144,420
over 85,395 toward 75,371
over 155,395 toward 179,385
over 60,385 toward 84,395
over 180,385 toward 170,361
over 70,360 toward 60,384
over 170,360 toward 160,384
over 60,335 toward 50,311
over 180,335 toward 204,345
