# Notes

## Open questions
- **Three straps through one point.** The spec doesn't say what over and under mean there, so the
  survey is refused, and the message gives the point.
- **A strap that ends on another.** On a damaged panel that's usually a crossing whose fourth arm is
  lost, so it counts as a crossing, and takes its turn in both straps' alternation.
- **"Banded" and "strips".** Both readings are met: the picture is made a band of rows at a time, and
  it can also be cut into separate files for a plotter's roll.

## Rules that must always hold
1. A crossing that I surveyed is never reversed, in the report or in the picture.
2. If my evidence lets every strap alternate, every strap does.
3. Every place where a strap fails to alternate is listed, and no other place is.
4. Every crossing of my center lines is found, and exactly one strap shows on top there.
5. I can tell a crossing that was worked out from one that I saw.
6. The strips, laid edge to edge, are the whole picture: no row is lost, doubled or changed.
7. A millimeter of the panel prints as a millimeter.
