# Reviews

## 2027-01-09, at df0a972

**I found no bug.** The cases under "For the owner to decide" all follow README.md or NOTES.md.

### What I tried
- 60,000 random small surveys with tucks, losses and copies. None panicked or hung.
- About 29,000 shaky ends on a shaky frame, at 15 to 90 degrees. Each made just one tuck.
- The frame's pixels on 7,000 random panels with 4 to 40 sides, whole and in short pieces, and
  scrolls that are tucked under themselves. Apart from case 6, five frames weren't clean: four had
  a reported overlap, and one is case 8.
- 3,000 random tangles with tucks. A tuck's own point was often dark or tinted. I looked at only six
  of those, and all were piles or self-overlaps, where NOTES.md lets the nearest crossing decide.
- About 5,900 small damaged lattices against every possible weave. No `over` line was reversed, and
  the number of conflicts was always that of the listed weave.
- 7,000 repairs of a framed lattice and of linked rings, with the copy up to 1 mm out.
- Saving onto the survey through links and `..`, onto folders and devices, and over older strips. A
  piped survey, other line ends and encodings, and `--list` fed back in.
- Size: 40,000 crossings, an outline of 20,000 points, lines a kilometer long, and rings with points
  0.1 mm apart. The rings were the slowest of those that I timed, at 7 seconds and 380 MB.

### For the owner to decide
The likeliest to hurt come first. In the surveys, `;` stands for a new line, and FRAME for
`tuck; width 20; loop 0,0 300,0 300,300 0,300; width 12`.

1. **Two straps that meet at one point of a frame break it, with no warning.** So does a star's
   point that touches it. `FRAME; line 150,0 50,100; line 150,0 250,100` gives `1 strap: 0 closed`,
   one crossing and no tuck: the frame turns off into the panel. `FRAME; loop 150,0 300,150 150,300
   0,150` cuts it on all four sides. Four arms are a crossing, as the ticket says, but many star
   panels meet their frame in this way. Should these be tucked too?
2. **On a damaged panel, a blue crossing can be the wrong way.** README.md allows a blue toss-up
   there, but this is worse than a tie:

       width 10
       line 0,-15 0,165; line 50,-15 50,165; line 100,-15 100,165; line 150,-15 150,165
       line -15,0 165,0; line -15,100 165,100; line -15,150 165,150
       line -15,50 15,50; line 85,50 115,50
       over 0,150 toward 10,150; over 100,0 toward 100,10

   It has 3 conflicts, and 50,0 is inferred with the upright on top. The fewest possible is 2, and
   every such weave has 50,0 the other way, as the undamaged basket does. On 20 by 20 baskets with
   10 lost pieces and true evidence, 9 of 300 had a wrong blue crossing and more conflicts than the
   true weave. A tuck inside a pattern can keep it from alternating, just as a lost piece does.
3. **A repair can lose a crossing, and report `0 loose ends`.** That happens if two of my lines stop
   at a crossing on the edge of a loss, which README.md warns against:

       width 10; line 0,0 60,60; line 0,60 60,0
       line 180,0 210,30; line 180,60 210,30; line 240,60 280,100; line 240,0 280,-40
       loss 211,-10 240,-10 240,70 211,70
       copy 30,30 toward 40,30 onto 211,30 toward 220,30

   The X is rebuilt as two Vs, point to point. The only sign is `1 overlap without a crossing`.
4. **An end has to be within `snap` of the frame's center line, where it can't be seen.** With
   `FRAME; line 100,0.6 100,300` it's drawn as a stub on top of the frame, and reported as an
   overlap. With `100,-0.6` it's a crossing, and makes a conflict. A copy that's 0.8 mm out is
   enough to leave an end short. Should any end that's inside the frame's band be tucked?
5. **A strap that comes to a frame's corner from outside takes the frame over, with no warning.**
   That's how one meets a central medallion. `FRAME; line 0,0 -80,-80` gives one open strap, with a
   side of the frame tucked under it, since the straightest two arms go on.
6. **A crossing under the frame's band is drawn through it.** `FRAME; line 144,0 244,100; line 156,0
   56,100` puts a red diamond in the frame. This is the second open question in NOTES.md.
7. **An overlap is reported even if the frame hides all of it.** `FRAME; line 148,0 48,100; line
   152,0 252,100` says `strap 1 is drawn over strap 2 near 150.707,4.243`, which is under the frame.
8. **A strap that comes to a frame's corner at a very shallow angle can cut it off.** On a hexagon
   in 5 mm pieces, one at about 5 degrees removed the corner's point, with no warning. Lines that
   run together for ten times `snap` meet at one point, and that may move the frame.

## 2027-01-09, a second review, at 3f2554e

**I found three bugs.** The first two are in ropes: two strands twisted so tightly that no ground
shows between them. In the surveys, `;` stands for a new line.

### Bugs
1. **In a rope ring made of one strap, part of a surveyed crossing is drawn reversed.**

       width 10
       loop 30,0 21,18 4,22 -10,18 -21,8 -26,-9 -15,-26 5,-27 17,-15 20,0 17,15 5,27 -15,26 -26,9 -21,-8 -10,-18 4,-22 21,-18
       over 11.8,20.2 toward 4,22

   Run it with `-o ring.png --dpi 254`.
   - Right: the run through 21,18 and 4,22 stays on top until halfway to the next crossing, which
     is 40 mm away, so 4,22 is plain. That's rules 1 and 9 in NOTES.md, and "each place shows the
     upper strap of its nearest crossing". The ring's other two crossings are drawn that way.
   - Seen: 4,22 is dark. A jagged border cuts the upper strap off there, 8 mm from the crossing, and
     beyond it the lower one is on top. The report is right, and gives no warning. With the loop's
     points in reverse order, the break moves to the crossing's other side.

   I tried 400 random rope rings of 5 to 24 crossings. Of the 116 tight ones with an odd number,
   which are one strap, 57 had the upper strap's center line cut at one crossing. None of the tight
   ones with an even number did, and none of the open ones.
2. **A long rope takes minutes to draw.** This prints a rope border for README.md's 3.6 m wall:

       print("width 10")
       for swing in (4, -4):
           side = [complex(15 * i - 1792.5, swing * (-1) ** i - 1800) for i in range(240)]
           points = [p * 1j ** turn for turn in range(4) for p in side]
           print("loop", *(f"{p.real:g},{p.imag:g}" for p in points))

   - Right: a few seconds at most. It has 960 crossings, and README.md gives 3 seconds for 19,500 at
     600 dpi. With a swing of 7, so that ground shows between the strands, it takes 0.2 seconds.
   - Seen: 147 seconds at `--dpi 600` on four cores, and 92 at the default 300. The report alone is
     instant. A straight rope that's twice as long takes four times as long.
3. **Whether an overlap is reported depends on the order of the lines.** This one is minor.
   `width 12; border 1.5; line -50,0 50,0; line -20,99 0,24 20,99`
   - Right: `1 overlap without a crossing`. The V's point goes 5.3 mm into the other band, and
     NOTES.md says that bands that overlap by more than a border are reported.
   - Seen: no overlap is reported, and the point is hidden. With the two lines swapped, it's reported.

### What else I tried
- 3,000 stars, knots, linked polygons and tangles, each entered whole, and then cut up, reversed and
  shuffled, with its `--list` as evidence. The counts always agreed. Four differed in whether they
  reported an overlap. Of those that reported none, 112 pictures differed, and I looked at 24. Apart
  from bug 1, those were piles, crowded crossings or loops narrower than their band.
- 4,000 stars and curved knots with a round loss, rebuilt by turning or mirroring. 3,730 got their
  counts back, 268 listed loose ends, and two were wrong with `0 loose ends`: one is the last
  review's case 3, and one is case 2 below.
- Twisted bars, plaits of three strands, changes of width at corners, and 1 to 25,400 dpi.
- Size: 40,000 crossings with random evidence, and wide stars with shaky points 0.7 mm apart. None
  took over 3 seconds.

### For the owner to decide
1. **A star's point loses its miter if it's measured closely, with no warning.** All the points of
   `width 12; line -10,-50 -0.4,-2 -0.2,-1 0,0 0.2,-1 0.4,-2 10,-50` lie exactly on one V. Snapping
   moves them less than a millimeter, but the point is drawn lopsided and 16 mm short. A point of 45
   degrees is spoiled too, if it's measured every 0.7 mm. `snap 0.1` mends the example. Should
   snapping spare a corner, or README.md warn of this?
2. **Two unjoined ends of a copy can join each other, and hide a failed repair.** That happens if
   the outline goes through one of the copy's crossings, and my own ends are too far off to join:

       width 10; line 0,0 60,60; line 0,60 60,0
       line 150,-30 189,9; line 150,90 189,51; line 231,51 260,80; line 231,9 260,-20
       loss 190,-10 210,-10 210,70 190,70
       copy 30,30 toward 40,30 onto 210,30 toward 220,30

   The X is rebuilt as a V, and the report says `0 loose ends`, with no overlap. Unlike the last
   review's case 3, none of my lines stops at the crossing. Should those two ends be listed?
3. **A sharp corner between two widths has a spur.** With `width 12; line 0,-35 0,0; width 20; line
   0,0 12,-28`, the wider piece's square end sticks out of the miter's side by about 3 mm.
