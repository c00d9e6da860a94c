# Straps Woven Over and Under

`straps` turns the surveyed center lines of a panel into interlaced bands with mitered corners. It
traces the straps, keeps the crossings that you could still see, alternates the rest, lists the
conflicts, and draws a PNG that prints at full size.

    stet build -o tmp/straps
    tmp/straps examples/stars.survey -o tmp/stars.png

That prints:

    4 straps: 4 closed, 0 with ends
    111 crossings: 11 surveyed, 100 inferred, 0 guessed
    0 conflicts
    picture: 9142 x 6308 pixels, 774.024 x 534.078 mm, top left at -27,507

| Option | |
|-|-|
| `-o`, `--out PATH` | Where to save the picture. Without it you get only the report. |
| `--dpi N` | Pixels per inch, 300 unless you say. Print at 100%, and not "fit to page". |
| `--strips MM` | Cut the picture into strips at most this high, for a plotter's roll. `--out` is then their folder. They meet edge to edge, with no overlap. |
| `--list` | Also list every strap, every crossing as an `over` line, and every tucked end. |

    tmp/straps examples/stars.survey -o tmp/roll --dpi 600 --strips 200

It exits with 0 even if there are conflicts or loose ends, with 1 for a mistake in the survey, with
2 for a wrong option or a survey that it can't open, and with 3 if it can't save.

## The survey

It's a text file in millimeters, with x to the right and **y up**. `#` begins a comment.

    width 16                   # of the bands that follow, borders included
    loop 0,100 59,-81 -95,31 95,31 -59,-81  # a closed center line
    width 10
    line -110,-50 110,-50      # an open one, of two points or more
    over 22,31 toward 90,31    # at this crossing, the strap on top runs this way
    border 1.5                 # the dark edge of every band: 1 unless you say
    snap 0.5                   # points this close count as one: 0.5 unless you say
    tuck                       # a strap that ends on another goes under it

Enter the lines in any order and in any pieces. Two that meet end to end are one strap. Where four
arms meet, the opposite ones are one strap, even if you entered two shapes that only touch. Where
three meet, the straightest two go on, and the third ends in a tuck, or else in a crossing that
takes its turn in both straps.

A curve may be entered one piece to a line. If a piece shrinks to nothing at a crossing, it's let
go, and its strap goes through that crossing or ends there. It has to be longer than `snap` and
joined end to end to another line, and all that vanishes at one crossing has to be within ten times
`snap`. Such a piece is also let go along the side of a corner that's spared, as below. Any other
line that vanishes is refused as "too short to tell from a point", and so is one whose loss could
break a strap or hide a crossing.

### Sharp points

It's best to enter a sharp point as just its tip, and a point well along each side. Near the tip the
sides are within `snap` of each other, so points there can be snapped together, and spoil the miter.

One kind of corner is spared. It's of **12 degrees or more**, inside a line or loop or where two
lines meet end to end. Both of its sides are **straight to within 0.01 mm for ten times `snap`**,
which is 5 mm unless you say, and nothing else comes within `snap` of that stretch. The points along
it then make no difference to the corner. Other close points snap as usual, with no warning. So if
you measured a point by hand, leave out the points near its tip, or lower `snap`.

A sharp corner between two widths can have a spur, with no warning, where the wider piece's square
end sticks out of the miter's side. It's about 3 mm where 12 and 20 mm bands meet at 23 degrees.

## Tucking ends under a frame

Put the word `tuck` on a line of its own, once, anywhere in the survey. Wherever three arms meet,
the strap that ends then goes under the one that goes on, which may be itself. Such a tuck isn't
counted as a crossing, and takes no turn: the crossings are woven as if that end stopped short. The
upper strap is drawn unbroken, with no blue or red. This is examples/framed.survey:

    # An eight-pointed star, whose straps run on to a frame.
    tuck
    width 20
    loop 0,0 300,0 300,300 0,300
    width 12
    line 0,100 300,100
    line 0,200 300,200
    line 100,0 100,300
    line 200,0 200,300
    line 0,229.3 229.3,0
    line 70.7,300 300,70.7
    line 0,70.7 229.3,300
    line 70.7,0 300,229.3
    over 100,100 toward 200,100

Run it:

    tmp/straps examples/framed.survey -o tmp/framed.png

That prints:

    9 straps: 1 closed, 8 with ends
    24 crossings: 1 surveyed, 23 inferred, 0 guessed
    16 tucked ends
    0 conflicts
    picture: 4016 x 4016 pixels, 340.022 x 340.022 mm, top left at -20,320

With `--list`, the tucks follow the crossings, from the top down and then from the left:

    tucked end at 70.7,300: strap 6 under 9
    tucked end at 100,300: strap 3 under 9

- Take each end to the frame's center line, within `snap`. One that goes past it makes four arms,
  and so do two that end at one point of it. Four arms are still a crossing.
- Two things **turn the frame aside**, with no warning. A corner that touches its center line, such
  as a star's point, makes four arms, so the frame goes on into the star. And where a strap meets
  the frame's corner from outside, the straightest two arms go on, so the frame leaves along that
  strap. Stop such a corner short of the frame, and end such a strap on a side.
- An `over` line that puts an end under may stay in the survey, and changes nothing. One that puts
  an end **on top** is never reversed, so that place stays a surveyed crossing, and takes its turn.
- Where two straps cross just before their tucks, the frame hides what's under its band. But if the
  crossing's own point is under the band, that crossing shows, and cuts into the frame.
- A tucked end in or near a loss is still loose.

## Rebuilding a loss

    loss X,Y X,Y X,Y ...             # the outline of lost plaster
    copy A toward B onto C toward D  # fills the latest loss above it, and may end with `mirrored`

Outlines may touch or overlap, and a point on one is outside it. One that crosses itself or encloses
nothing is refused. An `over` line inside a loss holds as it does anywhere.

A `copy` takes all your center lines, wherever they are in the file, and lays them down unscaled,
with the point A on C, and the direction from A to B along that from C to D. `mirrored` first flips
them about the line through A and B. What falls inside the outline is added, with its widths but
without its `over` lines. Copies are made in the file's order, and each takes the earlier ones as
your lines. A loss has one copy at most, and a mistake in its lines names the `copy` line.

The report counts the center line and the crossings inside each loss, and lists its loose ends.
Those are all the ends of straps that are inside it, or within two of their widths of the outline.
Two ends of a copy are loose too, if they meet only each other once all copies are made, and don't
go on from one another in the repeat. That happens where the outline goes through a crossing, and
its X is rebuilt as a V. Both are listed at the place where they meet, though they're drawn as one
strap.

### What gets joined

Each end of a copied piece is lengthened or shortened along its own strap, to where it comes nearest
to an end of one of your straps. The limits go by the width of your end:

| | at most |
|-|-|
| The change in length | two widths |
| From there to your end | half a width |
| The angle between your end's last piece and the way that the copy goes on | 30 degrees |

Each end meets one other at most. The closest fits go first, and among equals, the least change in
length. The copy's end then moves onto yours, and drops its points that are within twice that move.
A piece that meets no end, and stays within half its own width of the outline, is left out.

Those rules don't join everything:
- An end that's beyond any of the limits stays loose. So may one that stops just beside a corner of
  the copy, or whose last piece is too short to point truly. Add a line across the gap, or correct
  your end.
- Two of your lines that meet end to end, as at a crossing on the edge of a loss, are one strap with
  no end there. Stop them short of the crossing.
- A copy is added even where you have lines. If it runs along one it's refused, and if it runs
  beside one you get both. So leave out of the outline whatever you surveyed, or an earlier copy
  filled, that reaches more than two widths into it.
- A strap that really ends near the outline, even on another strap, can take that one's join.

A copy that's lengthened past the outline is drawn plain there, so outline all that's lost.

### A worked repair

This is examples/repair.survey. Its lines stop only roughly at the outline.

    # A plait that has lost 120 mm. The same pattern survives 180 mm to the left.
    width 10
    line 0,30 60,-30 120,30 180,-30 221,11
    line 0,-30 60,30 120,-30 180,30 229,-17
    line 351,22 360,30 420,-30
    line 372,-18 420,30
    over 30,0 toward 60,30
    loss 225,-45 290,-55 345,-40 345,40 280,55 225,45
    copy 90,0 toward 150,0 onto 270,0 toward 330,0

Run it:

    tmp/straps examples/repair.survey -o tmp/repair.png

That prints:

    3 straps: 0 closed, 3 with ends
    7 crossings: 1 surveyed, 6 inferred, 0 guessed
    0 conflicts
    loss 1: 341.397 mm of strap, 2 crossings, 1 loose end
      loose end at 345,-15
    picture: 5292 x 1111 pixels, 448.057 x 94.065 mm, top left at -14,47

Three of the four ends were joined. The fourth, at 372,-18, is 38 mm along the strap from where the
copy stops, and two widths are only 20. Add the missing stretch to the survey:

    line 345,-15 360,-30 372,-18

Now it prints:

    2 straps: 0 closed, 2 with ends
    7 crossings: 1 surveyed, 6 inferred, 0 guessed
    0 conflicts
    loss 1: 341.397 mm of strap, 2 crossings, 0 loose ends
    picture: 5292 x 1111 pixels, 448.057 x 94.065 mm, top left at -14,47

## The picture

| A crossing that's | is | because |
|-|-|-|
| surveyed | plain, like its strap | you saw it |
| inferred | blue | what you saw settles it: the other way would have more conflicts |
| guessed | red | some weave that keeps what you saw has it the other way, with no more conflicts |

So a crossing is red if nothing woven with it was surveyed, or if it's a toss-up between surveyed
ones that disagree. Where lost pieces or tucked ends keep the lines themselves from alternating, a
toss-up may still be blue if it can only be turned along with other crossings, even if turning them
would leave fewer conflicts. One that could be turned alone is never blue.

Inside a loss the ground is pale gray and plain face is green, whether you entered that line or it
was copied. Blue, red and borders don't change. The picture's size goes by the bands alone.

All of a band that's within `border` of its outline is dark wherever it shows, even where the strap
breaks off just past a corner. No line is drawn where its pieces merely join.

Where three bands pile up, a line of one `border` is drawn wherever the strap that shows changes,
even at the edge of a hidden band. It never covers a crossing's own point, and may be thinner to
avoid one.

A conflict is a stretch of strap that's over at both ends, or under at both. It comes from evidence
that disagrees, or from a lost piece of strap. The report gives both of its crossings.

An overlap without a crossing is a place where two bands overlap by more than a border, though their
center lines don't cross. Which of them is drawn on top means nothing.

A wall 3.6 m square with 19,500 crossings, at 600 dpi, is 7.4 billion pixels. On four cores that
takes 3 seconds and 40 MB of memory, and makes a file of 240 MB. The whole survey is traced again
for each copy, so 256 copies on that wall add 3 seconds. A tight rope border round it takes about a
second, and a rope's time grows in step with its length.

## How sure it is

Proved about the weave, for every survey that's accepted:
- No `over` line is lost or reversed. The strap that it points along is on top, at a crossing or a
  tuck within half a band's width of it. Just the crossings that have one are marked as surveyed.
- With `tuck`, an end that's found on another strap is tucked under it, unless you saw it on top.
  Nothing else is tucked, and a tuck is never also a crossing. Without `tuck`, every crossing that's
  found stays one.
- If every strap can alternate and keep your evidence, every strap does. Otherwise, no conflict
  could be mended without making another. They may still not be the fewest possible.
- Every stretch that fails to alternate is listed once as a conflict, and no other is.
- Reversing an inferred crossing would make a new conflict, and reversing it alone would raise their
  number. Reversing it along with others may not, and on a damaged panel that can even lower the
  number. So where there are conflicts, it isn't proved that blue is the better way.
- A guessed crossing could be the other way, in a weave that keeps your evidence and has no more
  conflicts. If there's no conflict, the guessed ones are just those that no evidence reaches.

Those proofs begin after the survey has been read and its straps traced, and end before anything is
printed or drawn. They take the crossings, and the stretches between them, as they were found. So
it's only tested that a strap alternates past a tuck as if it weren't there. Nor do they say that an
`over` line goes to the *nearest* crossing, that a survey is accepted, or that a run finishes. That
each stretch joins two real crossings is checked on every run.

Also proved:
- Before a picture is saved or an old strip removed, its path is checked not to be the survey. The
  only other change that the command can make to files is to create folders.
- The pixels per meter are your `--dpi`, to the nearest whole number. That the picture is drawn and
  saved at that scale, and so prints at full size, is only tested.
- The strips share out the picture's rows from top to bottom, with no gap or overlap, and none gets
  more rows than the limit. Working out that limit from `--strips`, and drawing and saving the rows,
  is only tested.
- A copy only adds: all of your lines are traced, just as you gave them. That snapping then leaves
  yours in place is only tested.
- Every end that's measured to be inside a loss, or within two widths of it, is counted as loose.
  Wherever a copy's ends are found to have wrongly met, that place is listed too. Finding those,
  counting both of them, and measuring and printing the ends is only tested.
- In pairing a copy's ends with yours, no end is used twice, and two that were found to fit are
  never both left over. Finding the fits, taking the closest first and joining them is only tested.
- The colors chosen for a loss never include plain face or white ground. That they're used
  everywhere inside its outline is only tested.

The rest is only tested:
- Reading the survey, tracing the straps, and finding the crossings and the stretches between them.
  Random panels are cut up, shuffled and measured with errors of up to half of `snap`, and what's
  found is compared with the true panel. So is the whole report, with random evidence. Their corners
  and crossings are at least 12 mm apart, and their straps cross at 20 degrees or more. Single
  crossings, corners and junctions are also tried with points from 0.2 to 2 mm apart. Rings, and
  corners that poke across a strap, are tried with each piece as a line of its own.
- A corner that's spared has the same pieces as if only its tip were given. That's tried on random
  corners, in a line, a loop, two lines or many, and each of its limits is tried from both sides.
- Which crossing an `over` line goes to, and which lines are refused. That's compared with trying
  every crossing. On shaky lines that cross at 3 degrees or more, it has to be kept or refused.
- If the lines alone can alternate, the conflicts are the fewest possible, and every toss-up is
  guessed, even if it takes several crossings to turn it. That's compared with every possible weave
  of small puzzles, and the toss-ups also with those of baskets and of the random panels.
- The strap that was put on top is the one that shows, with the right tint. No face shows within a
  border of its band's outline, and no line crosses a face where pieces join. Random patterns are
  compared with a model that works out its own outlines and layers. It leaves tight knots and some
  crowded places open, and there the checks use the program's own outlines and layers. Narrow
  loops and shaky lines are checked against their true center lines. Within a border of an edge in a
  pile, the model allows a line without asking for one.
- No crossing is reversed at any place that's nearest to it. That's tried on random tight ropes,
  straight and in rings of one strap or two, on rings of three strands, and on wide stars. Their
  pictures are the same whether each place weighs all of their crossings or only the near ones.
- A point is reported as an overlap just if it goes more than a border into another band. Random
  tangles report as many overlaps however their lines are shuffled.
- The faces of two straps have a line between them, which leaves each crossing's point clear. That's
  tried on random piles of up to five bands, and on stars.
- The crossings are woven just as if each tucked end stopped short, down to the guesses. That's
  tried on random framed panels, whose reports are also compared with the true panel. A survey
  that's accepted without `tuck` is accepted with it. A straight frame looks the same as it does
  with nothing tucked under it, if no crossing's point is under its band.
- What's inside a loss, in the report and in the picture, is compared with a slow model on random
  outlines. Each limit on joining is tried from both sides. A random panel's second repeat is
  turned, mirrored, put up to 1 mm out and broken off roughly, and has to get back its straps and
  crossings. Its breaks are at least 45 mm apart along a strap, and clear of other lines and ends.
  Outlines are also put through crossings, junctions and corners, and up to 1 mm to either side.
- The pixels match a slow renderer's, print at the surveyed size, and are the same wherever the
  picture is cut. The PNGs are read back with zlib.
