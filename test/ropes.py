#!/usr/bin/env python3
"""Draws long ropes, whose two strands are so close that no ground shows between them."""
import resource

from harness import run, words


def draw(lines):
    """Returns the report, and the seconds that it took on all cores together."""
    with open("rope.survey", "w") as survey:
        survey.write(f"width 10\n{lines}")
    before = resource.getrusage(resource.RUSAGE_CHILDREN).ru_utime
    report = run("rope.survey", "-o", "rope.png")
    return report, resource.getrusage(resource.RUSAGE_CHILDREN).ru_utime - before


def strand(count, swing):
    return [complex(15 * at, swing * (-1) ** at) for at in range(count)]


def straight(crossings):
    return "".join(f"line {words(strand(crossings + 1, swing), 3)}\n" for swing in (4, -4))


def border(crossings):
    lines, count = "", crossings // 4
    for swing in (4, -4):
        side = [point - complex(7.5 * (count - 1), 7.5 * count) for point in strand(count, swing)]
        points = [point * 1j**turn for turn in range(4) for point in side]
        lines += f"loop {words(points, 3)}\n"
    return lines


def check_quick(lines, expected):
    """Two seconds on four cores is eight in all."""
    report, seconds = draw(lines)
    assert report == expected, report
    assert seconds < 8, f"it took {seconds:.1f} seconds"


def check_in_step(lay):
    """Eight times the length may take three times eight as long, but not eight times eight."""
    short, long = (draw(lay(crossings))[1] for crossings in (500, 4000))
    assert long < 24 * short + 1, f"it took {short:.1f} seconds, and then {long:.1f}"


def twined(crossings):
    """One strand is a single straight line, which goes through every crossing."""
    return f"line -10,0 {15 * crossings + 10},0\nline {words(strand(crossings + 1, 8), 3)}\n"


check_quick(
    straight(480),
    "2 straps: 0 closed, 2 with ends\n480 crossings: 0 surveyed, 0 inferred, 480 guessed\n"
    "0 conflicts\npicture: 85323 x 473 pixels, 7224.028 x 40.047 mm, top left at -12,20\n",
)
check_quick(
    border(960),
    "2 straps: 2 closed, 0 with ends\n960 crossings: 0 surveyed, 0 inferred, 960 guessed\n"
    "0 conflicts\npicture: 43016 x 43016 pixels, 3642.029 x 3642.029 mm, top left at -1821,1821\n",
)
check_in_step(straight)
check_in_step(twined)
