# Straps Woven Over and Under

`straps` turns the surveyed center lines of a panel into interlaced bands with mitered corners. It
traces the straps, keeps the crossings that you could still see, alternates the rest, lists the
conflicts, and draws a PNG that prints at full size.

    stet build -o tmp/straps
    tmp/straps examples/stars.survey -o tmp/stars.png

That prints:

    4 straps: 4 closed, 0 with ends
    111 crossings: 11 surveyed, 100 inferred, 0 guessed
    0 conflicts
    picture: 9142 x 6308 pixels, 774.024 x 534.078 mm, top left at -27,507

| Option | |
|-|-|
| `-o`, `--out PATH` | Where to save the picture. Without it you get only the report. |
| `--dpi N` | Pixels per inch, 300 unless you say. Print at 100%, and not "fit to page". |
| `--strips MM` | Cut the picture into strips at most this high, for a plotter's roll. `--out` is then their folder. They meet edge to edge, with no overlap. |
| `--list` | Also list every strap, and every crossing as an `over` line. |

    tmp/straps examples/stars.survey -o tmp/roll --dpi 600 --strips 200

It exits with 0 even if there are conflicts, with 1 for a mistake in the survey, with 2 for a wrong
option or a survey that it can't open, and with 3 if it can't save.

## The survey

It's a text file in millimeters, with x to the right and **y up**. `#` begins a comment.

    width 16                   # of the bands that follow, borders included
    loop 0,100 59,-81 -95,31 95,31 -59,-81  # a closed center line
    width 10
    line -110,-50 110,-50      # an open one, of two points or more
    over 22,31 toward 90,31    # at this crossing, the strap on top runs this way
    border 1.5                 # the dark edge of every band: 1 unless you say
    snap 0.5                   # points this close count as one: 0.5 unless you say

Enter the lines in any order and in any pieces. Two that meet end to end are one strap. Where four
arms meet, the opposite ones are one strap, even if you entered two shapes that only touch. Where
three meet, the straightest two go on, and the third ends in a crossing.

A curve may be entered one piece to a line. If a piece shrinks to nothing at a crossing, it's let
go, and its strap goes through that crossing or ends there. It has to be longer than `snap` and
joined end to end to another line, and all that vanishes at one crossing has to be within ten times
`snap`. Any other line that vanishes is refused as "too short to tell from a point", and so is one
whose loss could break a strap or hide a crossing.

## The picture

| A crossing that's | is | because |
|-|-|-|
| surveyed | plain, like its strap | you saw it |
| inferred | blue | what you saw settles it: the other way would have more conflicts |
| guessed | red | some weave that keeps what you saw has it the other way, with no more conflicts |

So a crossing is red if nothing woven with it was surveyed, or if it's a toss-up between surveyed
ones that disagree. Where lost pieces keep the lines themselves from alternating, a toss-up may
still be blue if it can only be turned along with other crossings. One that could be turned alone
never is.

All of a band that's within `border` of its outline is dark wherever it shows, even where the strap
breaks off just past a corner. No line is drawn where its pieces merely join.

Where three bands pile up, a line of one `border` is drawn wherever the strap that shows changes,
even at the edge of a hidden band. It never covers a crossing's own point, and may be thinner to
avoid one.

A conflict is a stretch of strap that's over at both ends, or under at both. It comes from evidence
that disagrees, or from a lost piece of strap. The report gives both of its crossings.

A wall 3.6 m square with 19,500 crossings, at 600 dpi, is 7.4 billion pixels. On four cores that
takes 3 seconds and 40 MB of memory, and makes a file of 240 MB.

## How sure it is

Proved, for every survey, of the weave that's handed to the report and to the picture:
- No `over` line is lost or reversed. Each is kept at a crossing within half a band's width of it,
  with the strap that it points along on top. Just those crossings are marked as surveyed.
- If any weave that keeps your evidence alternates everywhere, there's no conflict. Otherwise no
  conflict could be mended without making another.
- The conflicts are exactly the stretches that don't alternate, and none is there twice.
- An inferred crossing couldn't be the other way without making a new conflict, and turning it alone
  would raise their number. A guessed one is the other way in some weave that keeps your evidence,
  and has no more conflicts.
- If there's no conflict, a guessed crossing is joined by stretches only to other guessed ones. So
  the guessed ones are then just those that no evidence reaches.

Those proofs begin with the `over` lines as they were read, and with the crossings, stretches and
directions as they were found. They end before anything is worded or drawn. They don't say that an
`over` line goes to the *nearest* crossing, that a survey is accepted, or that a run finishes. That
the stretches join real crossings is checked on every run.

Also proved:
- The strips' rows run from the top of the picture to the bottom with no gap or overlap, and no
  strip has more rows than were allowed. Drawing and saving those rows is only tested.
- No picture is saved, and no old strip removed, until its path has been found not to be the survey.
  The only other change that it can make to files is to create folders.
- The picture's density is the one that you asked for, to the nearest pixel per meter.

The rest is only tested:
- Reading the survey, tracing the straps, and finding the crossings and the stretches between them.
  Random panels are cut up, shuffled and measured with errors of up to half of `snap`, and what's
  found is compared with the true panel. So is the whole report, with random evidence. Their corners
  and crossings are at least 12 mm apart, and their straps cross at 20 degrees or more. Single
  crossings, corners and junctions are also tried with points from 0.2 to 2 mm apart. Rings, and
  corners that poke across a strap, are tried with each piece as a line of its own.
- Which crossing an `over` line goes to, and which lines are refused. That's compared with trying
  every crossing. On shaky lines that cross at 3 degrees or more, it has to be kept or refused.
- If the lines alone can alternate, the conflicts are the fewest possible, and every toss-up is
  guessed, even if it takes several crossings to turn it. That's compared with every possible weave
  of small puzzles, and the toss-ups also with those of baskets and of the random panels.
- The strap that was put on top is the one that shows, with the right tint. No face shows within a
  border of its band's outline, and no line crosses a face where pieces join. Random patterns are
  compared with a model that works out its own outlines and layers. It leaves tight knots and some
  crowded places open, and there the checks use the program's own outlines and layers. Narrow
  loops and shaky lines are checked against their true center lines. Within a border of an edge in a
  pile, the model allows a line without asking for one.
- The faces of two straps have a line between them, which leaves each crossing's point clear. That's
  tried on random piles of up to five bands, and on stars.
- The pixels match a slow renderer's, print at the surveyed size, and are the same wherever the
  picture is cut. The PNGs are read back with zlib.
