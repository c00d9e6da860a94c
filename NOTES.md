# Notes

## Open questions
- **Three straps through one point.** The spec doesn't say what over and under mean there, so the
  survey is refused, and the message gives the point.
- **A strap that ends on another.** On a damaged panel that's usually a crossing whose fourth arm is
  lost, so it counts as a crossing, and takes its turn in both straps' alternation.
- **"Banded" and "strips".** Both readings are met: the picture is made a band of rows at a time, and
  it can also be cut into separate files for a plotter's roll.

## Rules that must always hold
1. A crossing that I surveyed is never reversed, in the report or in the picture.
2. If my evidence lets every strap alternate, every strap does.
3. Every place where a strap fails to alternate is listed, and no other place is.
4. Every crossing of my center lines is found, and exactly one strap shows on top there.
5. I can tell a crossing that was worked out from one that I saw.
6. The strips, laid edge to edge, are the whole picture: no row is lost, doubled or changed.
7. A millimeter of the panel prints as a millimeter.

## Other rules
- Lengths are rounded to a micrometer. Coordinates are within 500 m of the origin, which keeps the
  test for a crossing exact.
- A point within `snap` of an earlier point moves to it, and a line bends to pass through a point
  that's within `snap` of it.
- Center lines that run together for up to ten times `snap` meet at one point. Any longer is refused,
  and so is a line that snapping would shrink to nothing.
- Two crossings within `snap` of each other along a strap are refused, like three straps at a point.
- An `over` line has to be within half a band's width of its crossing, at least twice as near to it as
  to any other, and more than twice as close in angle to one strap as to the other. Otherwise it's
  refused. So are two that disagree, since one of them would have to be reversed.
- Where lost pieces keep the lines themselves from alternating, the conflicts are kept few and near
  the loss, but they aren't always the fewest possible.
- A corner sharper than about 12 degrees has its miter cut off, five band widths from the corner.
- A strap's end is square, and has a border. A strap may change its width at any point of its line.
- Where bands are so wide that crossings run into each other, each place shows the upper strap of
  its nearest crossing, and a border divides them.
- Bands that overlap by more than a border, though their center lines don't cross, are reported.
  Which of them is drawn on top means nothing.
- The picture has a margin of about 10 mm, and its top left corner is on whole millimeters.
- A file is saved whole or not at all. Strips with the same names are removed before any is saved,
  and other files in their folder are left alone.
