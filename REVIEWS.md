# Reviews

## 2027-01-09, at df0a972

**I found no bug.** The cases under "For the owner to decide" all follow README.md or NOTES.md.

### What I tried
- 60,000 random small surveys with tucks, losses and copies. None panicked or hung.
- About 29,000 shaky ends on a shaky frame, at 15 to 90 degrees. Each made just one tuck.
- The frame's pixels on 7,000 random panels with 4 to 40 sides, whole and in short pieces, and
  scrolls that are tucked under themselves. Apart from case 6, five frames weren't clean: four had
  a reported overlap, and one is case 8.
- 3,000 random tangles with tucks. A tuck's own point was often dark or tinted. I looked at only six
  of those, and all were piles or self-overlaps, where NOTES.md lets the nearest crossing decide.
- About 5,900 small damaged lattices against every possible weave. No `over` line was reversed, and
  the number of conflicts was always that of the listed weave.
- 7,000 repairs of a framed lattice and of linked rings, with the copy up to 1 mm out.
- Saving onto the survey through links and `..`, onto folders and devices, and over older strips. A
  piped survey, other line ends and encodings, and `--list` fed back in.
- Size: 40,000 crossings, an outline of 20,000 points, lines a kilometer long, and rings with points
  0.1 mm apart. The rings were the slowest of those that I timed, at 7 seconds and 380 MB.

### For the owner to decide
The likeliest to hurt come first. In the surveys, `;` stands for a new line, and FRAME for
`tuck; width 20; loop 0,0 300,0 300,300 0,300; width 12`.

1. **Two straps that meet at one point of a frame break it, with no warning.** So does a star's
   point that touches it. `FRAME; line 150,0 50,100; line 150,0 250,100` gives `1 strap: 0 closed`,
   one crossing and no tuck: the frame turns off into the panel. `FRAME; loop 150,0 300,150 150,300
   0,150` cuts it on all four sides. Four arms are a crossing, as the ticket says, but many star
   panels meet their frame in this way. Should these be tucked too?
2. **On a damaged panel, a blue crossing can be the wrong way.** README.md allows a blue toss-up
   there, but this is worse than a tie:

       width 10
       line 0,-15 0,165; line 50,-15 50,165; line 100,-15 100,165; line 150,-15 150,165
       line -15,0 165,0; line -15,100 165,100; line -15,150 165,150
       line -15,50 15,50; line 85,50 115,50
       over 0,150 toward 10,150; over 100,0 toward 100,10

   It has 3 conflicts, and 50,0 is inferred with the upright on top. The fewest possible is 2, and
   every such weave has 50,0 the other way, as the undamaged basket does. On 20 by 20 baskets with
   10 lost pieces and true evidence, 9 of 300 had a wrong blue crossing and more conflicts than the
   true weave. A tuck inside a pattern can keep it from alternating, just as a lost piece does.
3. **A repair can lose a crossing, and report `0 loose ends`.** That happens if two of my lines stop
   at a crossing on the edge of a loss, which README.md warns against:

       width 10; line 0,0 60,60; line 0,60 60,0
       line 180,0 210,30; line 180,60 210,30; line 240,60 280,100; line 240,0 280,-40
       loss 211,-10 240,-10 240,70 211,70
       copy 30,30 toward 40,30 onto 211,30 toward 220,30

   The X is rebuilt as two Vs, point to point. The only sign is `1 overlap without a crossing`.
4. **An end has to be within `snap` of the frame's center line, where it can't be seen.** With
   `FRAME; line 100,0.6 100,300` it's drawn as a stub on top of the frame, and reported as an
   overlap. With `100,-0.6` it's a crossing, and makes a conflict. A copy that's 0.8 mm out is
   enough to leave an end short. Should any end that's inside the frame's band be tucked?
5. **A strap that comes to a frame's corner from outside takes the frame over, with no warning.**
   That's how one meets a central medallion. `FRAME; line 0,0 -80,-80` gives one open strap, with a
   side of the frame tucked under it, since the straightest two arms go on.
6. **A crossing under the frame's band is drawn through it.** `FRAME; line 144,0 244,100; line 156,0
   56,100` puts a red diamond in the frame. This is the second open question in NOTES.md.
7. **An overlap is reported even if the frame hides all of it.** `FRAME; line 148,0 48,100; line
   152,0 252,100` says `strap 1 is drawn over strap 2 near 150.707,4.243`, which is under the frame.
8. **A strap that comes to a frame's corner at a very shallow angle can cut it off.** On a hexagon
   in 5 mm pieces, one at about 5 degrees removed the corner's point, with no warning. Lines that
   run together for ten times `snap` meet at one point, and that may move the frame.
