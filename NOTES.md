# Notes

## Rules that must always hold
1. A crossing that I surveyed is never reversed, in the report or anywhere in its part of the
   picture.
2. If my evidence lets every strap alternate, every strap does.
3. Every place where a strap fails to alternate is listed, and no other place is.
4. Every crossing of my center lines is found, and exactly one strap shows on top there.
5. I can tell a crossing that was worked out from one that I saw.
6. The strips, laid edge to edge, are the whole picture: no row is lost, doubled or changed.
7. A millimeter of the panel prints as a millimeter.
8. Every edge of a band that shows has a border of the full thickness: all of a band that's within
   `border` of its own outline is dark, over the ground or over a strap, however short its pieces.
9. A strap's face is unbroken where its pieces join.
10. A strap that doubles back, and overlaps itself by less than two borders, keeps the line between
    its runs.
11. A blue crossing is one that my evidence settles: every weave that keeps the evidence, and has it
    the other way, has more conflicts. README.md gives the limit where pieces are lost.
12. Letting a piece go never breaks a strap or loses a crossing.
13. The faces of two straps never meet without a dark line between them.
14. Nothing drawn inside a loss can be taken for surviving plaster.
15. A copy only adds. Apart from snapping, it never moves or removes a line of mine.
16. Every loose end is listed.
17. A tuck has no say in the weave. The crossings are woven as if that end stopped short.
18. A survey that's accepted without `tuck` is accepted with it.
19. Apart from snapping, whether an overlap is reported doesn't depend on the order of my lines.

## Other rules

### Tracing
- Lengths are rounded to a micrometer. Coordinates are within 500 m of the origin, which keeps the
  test for a crossing exact.
- A point within `snap` of an earlier point moves to it, and a line bends to pass through a point
  that's within `snap` of it. It also meets a strap's end that's within `snap` of where it was.
- Ends of lines that are within `snap` of each other always meet, even if one of them has moved, so
  a short line whose two ends both meet a third shrinks to nothing. Just two ends at the very same
  point are joined only to each other.
- A spared corner turns the line at least 0.2 mm aside in ten times `snap`, which is usually about 2
  degrees. Each side is within 0.01 mm of some line from the tip. It may go on through lines that
  are joined end to end, but not through a change of width or into a copied line. Of two close
  points that could be the tip, the one that makes it sharper is. A loop that begins on such a side
  begins at the tip.
- Center lines that run together for up to ten times `snap` meet at one point, and any longer is
  refused. Two that only touch, and stay within three times `snap` until they meet again, run
  together between those places, if they're within a hundred times `snap`. A line that touches
  itself loses the loop, if all of that is within ten times `snap`.
- In telling a touch from a crossing, lines that are joined end to end count as one, and four ends
  that are all joined are a touch. A corner that pokes across a strap crosses it twice, though
  snapping may make it a touch if it's less than about twice `snap` deep.
- For rule 12, a piece that README.md would let go is refused if no line of its strap is left, or if
  it's a strap's last piece and either crosses a third strap or would leave its own to go on along
  another. So is one between a touch and another meeting, if more than two ends are joined there,
  since the touch may have been a crossing.
- Which two of three arms are straightest goes by the lines as they were surveyed, and not as
  snapping bent them. If errors of half of `snap` could change that, the next twenty times `snap` of
  each arm decides.
- Three straps through one point are refused, and the message gives the point. So are two crossings
  or tucks within `snap` of each other along a strap.

### Weaving
- An `over` line has to be within half the widest arm's width of its crossing or tuck, and at least
  twice as near to it as to any other. It has to be more than twice as close in angle to one strap
  as to the other, as they were surveyed, and errors of half of `snap` mustn't be able to make it
  nearer to the wrong one. That goes by the pieces at the crossing, if they're at least four times
  `snap` long, or by the next twenty times `snap` of strap. Any other is refused, and so are two
  that disagree. One that agrees with its tuck isn't counted as surveyed.
- `--list` points each `over` line along its upper strap. At a shallow crossing of shaky lines, or
  one of less than 3 degrees, no direction may be clear enough to be accepted back into the survey.
- Where lost pieces keep the lines themselves from alternating, the conflicts are kept few and near
  the loss.

### Bands
- A corner sharper than about 12 degrees has its miter cut off, five band widths from the corner.
  The border across the cut can be up to a tenth thicker.
- A strap's end is square, and has a border. A strap may change its width at any point of its line.
  The wider part then goes on for a border. At a turn, the border may step in to the narrower part's.
- The border is mitered on the inside of a turn. Around a notch that a short piece leaves in the
  outline, it's rounded.
- Where bands are so wide that crossings or tucks run into each other, each place shows the upper
  strap of the nearest, and a border divides them halfway. If they're less than two borders apart,
  it's half as thick as that distance. That holds for the two runs of one strap too, all the way
  round a rope ring and across a break in it. In a ring with only one crossing, they change places
  on the far side, across a border. The exception is a strap that lies under the one that it's
  tucked under: its crossings with other straps are hidden there, as README.md says of a frame,
  unless it also crosses the upper one before their bands part.
- A line at the edge of a hidden band lies inside that edge, where the band's own border would. It
  goes at most halfway to a crossing's point, and makes up the rest on the other side if there's
  room. So a crossing at the end of a hidden strap can be at the very edge of a line.
- In a loop that's narrower than its band, the upper side's border and tint go on from the crossing
  about halfway to the far end. Beyond that, the two sides merely join.
- An overlap is reported if either band reaches the other's face. One that runs on from a crossing
  counts as part of that crossing. So does any other between the two pieces that cross, counting a
  miter at one end of each. In a strap of one line, that's the end I gave later.

### Files
- The picture has a margin of about 10 mm, and its top left corner is on whole millimeters.
- A file is saved whole or not at all. Strips with the same names are removed before any is saved,
  and other files in their folder are left alone. If one would be the survey, nothing is changed.

### Losses
- An outline may touch itself, as it must to go round an island of plaster, and may repeat a point.
  What's within three quarters of a micrometer of it, as rounding may leave a point, is on it.
- Each loss is counted by itself, so what's in two losses, or loose near both, is reported twice.
- A copy is made of my straps as they were traced, after snapping, so my lines have to be accepted
  without it. A mistake that first appears with the copy also names any line of mine that it's on.
- A copied strap that touches the outline from inside is two pieces, which end there. They go on
  from one another, so they aren't loose. Nor are two that meet where the outline clips a corner, if
  what's cut off stays within ten times `snap`.
- Where a copied piece comes nearest to my end at one of its corners, mine may point along either
  side of that corner. Fits are equal if they're the same to a micrometer.
- A copied piece's points that are within `snap` of its ends are dropped. A piece that joining
  shortens to nothing, or leaves with one point, is left out, and the rest are joined without it.
