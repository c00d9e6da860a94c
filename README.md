# Straps Woven Over and Under

`straps` draws full-size templates for restoring the interlaced bands on a damaged plaster panel.
You give it a survey: the bands' center lines, their widths, and any crossings whose order you can
still see. It traces each continuous band, which is called a strap, and weaves the other crossings
alternately over and under. Then it prints a report, and saves a PNG that prints at full size.

## A first template

A survey is a text file, in millimeters. This one is examples/plait.survey:

    # Two straps are plaited together, and only their first crossing can still be seen.
    width 10
    line 0,30 60,-30 120,30 180,-30
    line 0,-30 60,30 120,-30 180,30
    over 30,0 toward 60,30

Each `line` is the center line of a band that's 10 mm wide. The `over` line says that at 30,0 the
strap on top is the one that runs toward 60,30. Build the program, and run it:

    stet build -o tmp/straps
    tmp/straps examples/plait.survey -o tmp/plait.png

That prints:

    2 straps: 0 closed, 2 with ends
    3 crossings: 1 surveyed, 2 inferred, 0 guessed
    0 conflicts
    picture: 2457 x 1111 pixels, 208.026 x 94.065 mm, top left at -14,47

Print tmp/plait.png at 100%, and not "fit to page". For a whole panel, try examples/stars.survey.

### Reading the report

The report first counts the straps, of which the closed ones are loops. It then counts the
crossings, by how their order is known: here you saw one, and the other two follow from it. The last
line gives the picture's size, and the place on the panel where its top left corner goes.

A **conflict** is a stretch of strap that's over at both ends, or under at both. It comes from
evidence that disagrees, or from a lost piece of strap. The report gives both of its crossings. What
you saw is never reversed to avoid one.

An **overlap without a crossing** is a place where two bands overlap by more than a border, though
their center lines don't cross. It's usually a slip in the survey, and which of them is drawn on top
means nothing.

### Reading the picture

The straps are the color of plain plaster, with dark borders, on a white ground. At each crossing,
the color of the upper strap tells you how far to trust it. In the plait, the first crossing is
plain and the other two are blue.

| A crossing that's | is | because |
|-|-|-|
| surveyed | plain, like its strap | you saw it |
| inferred | blue | what you saw settles it: the other way would have more conflicts |
| guessed | red | some weave that keeps what you saw has it the other way, with no more conflicts |

So a crossing is red if nothing woven with it was surveyed, or if it's a toss-up between surveyed
ones that disagree.

**On a damaged panel with conflicts, a blue crossing can be wrong.** Where lost pieces or tucked
ends keep the lines themselves from alternating, a crossing may be blue though it could be turned
along with others, even if that would leave fewer conflicts. One that could be turned alone is never
blue.

## Options

| Option | |
|-|-|
| `-o`, `--out PATH` | Where to save the picture. Without it you get only the report. |
| `--dpi N` | Pixels per inch, 300 unless you say. |
| `--strips MM` | Cut the picture into strips at most this high, for a plotter's roll. `--out` is then their folder. They meet edge to edge, with no overlap. |
| `--list` | Also list every strap, every crossing as an `over` line, and every tucked end. |

For example, this draws a panel in strips for a 200 mm roll:

    tmp/straps examples/stars.survey -o tmp/roll --dpi 600 --strips 200

The command exits with 0 even if there are conflicts or loose ends. It exits with 1 for a mistake in
the survey, with 2 for a wrong option or a survey that it can't open, and with 3 if it can't save.

## The survey

Lengths are in millimeters, with x to the right and **y up**. `#` begins a comment.

    width 16                   # of the bands that follow, borders included
    loop 0,100 59,-81 -95,31 95,31 -59,-81  # a closed center line
    width 10
    line -110,-50 110,-50      # an open one, of two points or more
    over 22,31 toward 90,31    # at this crossing, the strap on top runs this way
    border 1.5                 # the dark edge of every band: 1 unless you say
    snap 0.5                   # points this close count as one: 0.5 unless you say
    tuck                       # a strap that ends on another goes under it

Enter the lines in any order and in any pieces. Two that meet end to end are one strap. Where four
arms meet, the opposite ones are one strap, even if you entered two shapes that only touch. Where
three meet, the straightest two go on, and the third ends there. That makes a crossing, which takes
its turn in both straps, unless the survey says `tuck`.

Enter a sharp point as just its tip, and a point well along each side. Points that are closer to the
tip can spoil its miter, as "Sharp points" explains below.

## Tucking ends under a frame

Put the word `tuck` on a line of its own, once, anywhere in the survey. Wherever three arms meet,
the strap that ends then goes under the one that goes on, which may be itself. Such a tuck isn't
counted as a crossing, and takes no turn: the crossings are woven as if that end stopped short. The
upper strap is drawn unbroken, with no blue or red. This is examples/framed.survey:

    # An eight-pointed star, whose straps run on to a frame.
    tuck
    width 20
    loop 0,0 300,0 300,300 0,300
    width 12
    line 0,100 300,100
    line 0,200 300,200
    line 100,0 100,300
    line 200,0 200,300
    line 0,229.3 229.3,0
    line 70.7,300 300,70.7
    line 0,70.7 229.3,300
    line 70.7,0 300,229.3
    over 100,100 toward 200,100

Run it:

    tmp/straps examples/framed.survey -o tmp/framed.png

That prints:

    9 straps: 1 closed, 8 with ends
    24 crossings: 1 surveyed, 23 inferred, 0 guessed
    16 tucked ends
    0 conflicts
    picture: 4016 x 4016 pixels, 340.022 x 340.022 mm, top left at -20,320

With `--list`, the tucks follow the crossings, from the top down and then from the left:

    tucked end at 70.7,300: strap 6 under 9
    tucked end at 100,300: strap 3 under 9

- Take each end to the frame's center line, within `snap`. One that goes past it makes four arms,
  and so do two that end at one point of it. Four arms are still a crossing.
- Two things **turn the frame aside**, with no warning. A corner that touches its center line, such
  as a star's point, makes four arms, so the frame goes on into the star. And where a strap meets
  the frame's corner from outside, the straightest two arms go on, so the frame leaves along that
  strap. Stop such a corner short of the frame, and end such a strap on a side.
- An `over` line that puts an end under may stay in the survey, and changes nothing. One that puts
  an end **on top** is never reversed, so that place stays a surveyed crossing, and takes its turn.
- Where two straps cross just before their tucks, the frame hides what's under its band. But if the
  crossing's own point is under the band, that crossing shows, and cuts into the frame.
- A tucked end in or near a loss is still loose.

## Rebuilding a loss

Where the plaster is gone, outline the loss. If the same pattern survives elsewhere on the panel,
you can fill the loss with a copy of it.

    loss X,Y X,Y X,Y ...             # the outline of lost plaster
    copy A toward B onto C toward D  # fills the latest loss above it, and may end with `mirrored`

A `copy` takes all your center lines, wherever they are in the file, and lays them down unscaled,
with the point A on C, and the direction from A to B along that from C to D. `mirrored` first flips
them about the line through A and B. What falls inside the outline is added, with its widths but
without its `over` lines. Copies are made in the file's order, and each takes the earlier ones as
your lines. A loss has one copy at most, and a mistake in its lines names the `copy` line.

Outlines may touch or overlap, and a point on one is outside it. One that crosses itself or encloses
nothing is refused. An `over` line inside a loss holds as it does anywhere.

The report counts the center line and the crossings inside each loss, and lists its **loose ends**.
Those are all the ends of straps that are inside it, or within two of their widths of the outline.

In the picture, the ground inside a loss is pale gray and a plain face is green, whether you entered
that line or it was copied. Blue, red and borders don't change. A copy that's lengthened past the
outline is drawn plain there, so outline all that's lost. The picture's size goes by the bands
alone.

### A worked repair

This is examples/repair.survey. Its lines stop only roughly at the outline.

    # A plait that has lost 120 mm. The same pattern survives 180 mm to the left.
    width 10
    line 0,30 60,-30 120,30 180,-30 221,11
    line 0,-30 60,30 120,-30 180,30 229,-17
    line 351,22 360,30 420,-30
    line 372,-18 420,30
    over 30,0 toward 60,30
    loss 225,-45 290,-55 345,-40 345,40 280,55 225,45
    copy 90,0 toward 150,0 onto 270,0 toward 330,0

Run it:

    tmp/straps examples/repair.survey -o tmp/repair.png

That prints:

    3 straps: 0 closed, 3 with ends
    7 crossings: 1 surveyed, 6 inferred, 0 guessed
    0 conflicts
    loss 1: 341.397 mm of strap, 2 crossings, 1 loose end
      loose end at 345,-15
    picture: 5292 x 1111 pixels, 448.057 x 94.065 mm, top left at -14,47

Three of the four ends were joined. The fourth, at 372,-18, is 38 mm along the strap from where the
copy stops, and two widths are only 20. Add the missing stretch to the survey:

    line 345,-15 360,-30 372,-18

Now it prints:

    2 straps: 0 closed, 2 with ends
    7 crossings: 1 surveyed, 6 inferred, 0 guessed
    0 conflicts
    loss 1: 341.397 mm of strap, 2 crossings, 0 loose ends
    picture: 5292 x 1111 pixels, 448.057 x 94.065 mm, top left at -14,47

### What gets joined

Each end of a copied piece is lengthened or shortened along its own strap, to where it comes nearest
to an end of one of your straps. The limits go by the width of your end:

| | at most |
|-|-|
| The change in length | two widths |
| From there to your end | half a width |
| The angle between your end's last piece and the way that the copy goes on | 30 degrees |

Each end meets one other at most. The closest fits go first, and among equals, the least change in
length. The copy's end then moves onto yours, and drops its points that are within twice that move.
A piece that meets no end, and stays within half its own width of the outline, is left out.

Those rules don't join everything:
- An end that's beyond any of the limits stays loose. So may one that stops just beside a corner of
  the copy, or whose last piece is too short to point truly. Add a line across the gap, or correct
  your end.
- Two of your lines that meet end to end, as at a crossing on the edge of a loss, are one strap with
  no end there. Stop them short of the crossing.
- A copy is added even where you have lines. If it runs along one it's refused, and if it runs
  beside one you get both. So leave out of the outline whatever you surveyed, or an earlier copy
  filled, that reaches more than two widths into it.
- A strap that really ends near the outline, even on another strap, can take that one's join.

Two ends of a copy are also loose if they meet only each other once all copies are made, and don't
go on from one another in the repeat. That happens where the outline goes through a crossing, and
its X is rebuilt as a V. Both are listed at the place where they meet, though they're drawn as one
strap.

## Fine points

### Sharp points

Near the tip of a sharp point, its sides are within `snap` of each other. So points that you give
there can be snapped together, and spoil the miter.

One kind of corner is spared. It's of **12 degrees or more**, inside a line or loop or where two
lines meet end to end. Both of its sides are **straight to within 0.01 mm for ten times `snap`**,
which is 5 mm unless you say, and nothing else comes within `snap` of that stretch. The points along
it then make no difference to the corner. Other close points snap as usual, with no warning. So if
you measured a point by hand, leave out the points near its tip, or lower `snap`.

A sharp corner between two widths can have a spur, with no warning, where the wider piece's square
end sticks out of the miter's side. It's about 3 mm where 12 and 20 mm bands meet at 23 degrees.

### Very short pieces

A curve may be entered one piece to a line. If snapping shrinks a piece to nothing at a crossing,
the piece is let go, and its strap goes through that crossing or ends there. It has to be longer
than `snap` and joined end to end to another line, and all that vanishes at one crossing has to be
within ten times `snap`. Such a piece is also let go along the side of a corner that's spared. Any
other line that vanishes is refused as "too short to tell from a point", and so is one whose loss
could break a strap or hide a crossing.

### Borders

All of a band that's within `border` of its outline is dark wherever it shows, even where the strap
breaks off just past a corner. No line is drawn where its pieces merely join.

Where three bands pile up, a line of one `border` is drawn wherever the strap that shows changes,
even at the edge of a hidden band. It never covers a crossing's own point, and may be thinner to
avoid one.

### Large panels

A wall 3.6 m square with 19,500 crossings, at 600 dpi, is 7.4 billion pixels. On four cores that
takes 3 seconds and 40 MB of memory, and makes a file of 240 MB. The whole survey is traced again
for each copy, so 256 copies on that wall add 3 seconds. A tight rope border round it takes about a
second, and a rope's time grows in step with its length.

## How sure it is

These things are proved of the weave, for every survey that's accepted. The proofs take the straps
and crossings as they were found, and end before anything is printed or drawn.
- No `over` line is lost or reversed, and only the crossings that have one are marked as surveyed.
- If every strap can alternate and keep your evidence, every strap does. Otherwise, the conflicts
  are just the stretches that fail to alternate, and none could be mended without making another.
  They may not be the fewest possible.
- Reversing an inferred crossing alone would add to the conflicts. A guessed one could be the other
  way with no more conflicts.
- With `tuck`, just the ends that are found on another strap are tucked, unless you saw them on top.

These are proved too:
- Before a file is saved or removed, its path is checked not to be the survey.
- The pixels per meter match `--dpi`, to the nearest whole number, and the strips share out the rows
  with no gap or overlap.
- A copy only adds to your lines, before they're snapped. Of the ends that are found to fit, none is
  paired twice. Every end that's measured to be in or near a loss is counted as loose.

Everything else is only tested, mostly by comparing random surveys with slow models:
- Reading the survey, tracing the straps, finding the crossings and matching each `over` line to the
  nearest are only tested. The random panels have errors of up to half of `snap`, corners and
  crossings at least 12 mm apart, and straps that cross at 20 degrees or more. Closer points and
  shallower crossings are tried only in small figures.
- It's only tested that a tuck has no say in the weave, and that the conflicts are the fewest
  possible if the lines alone can alternate.
- The report and the picture are only tested, including which strap shows, its color and borders,
  the printed size and the strips' pixels. In tight knots and some crowded places the model leaves
  the answer open, and the tests rely on the program's own outlines and layers.
- Measuring losses, and finding and making a copy's joins, are only tested. The random repairs are
  up to 1 mm out, and their breaks are at least 45 mm apart along a strap and clear of other lines.

It isn't proved that a good survey is accepted, or that a run finishes.
