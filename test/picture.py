#!/usr/bin/env python3
"""Runs the built program, and reads its pictures with Python's own zlib."""
import math
import os
import re
import struct
import zlib

from harness import TOP, run, run_example

EXAMPLE = os.path.join(TOP, "examples", "stars.survey")
BORDER = (46, 36, 30)
TINTS = {"surveyed": (238, 222, 190), "inferred": (126, 182, 214)}


class Png:
    def __init__(self, path):
        with open(path, "rb") as file:
            data = file.read()
        assert data[:8] == b"\x89PNG\r\n\x1a\n"
        self.chunks, at = {}, 8
        while at < len(data):
            end = at + 8 + int.from_bytes(data[at : at + 4], "big")
            assert zlib.crc32(data[at + 4 : end]) == int.from_bytes(data[end : end + 4], "big")
            self.chunks.setdefault(data[at + 4 : at + 8], []).append(data[at + 8 : end])
            at = end + 4
        self.width, self.height = struct.unpack(">II", self.chunks[b"IHDR"][0][:8])
        across, down, unit = struct.unpack(">IIB", self.chunks[b"pHYs"][0])
        assert across == down and unit == 1
        self.pixels_per_mm = across / 1000

    def pieces(self):
        """Yields the rows' bytes, a piece at a time."""
        inflater, size = zlib.decompressobj(), 0
        for chunk in self.chunks[b"IDAT"]:
            piece = inflater.decompress(chunk)
            size += len(piece)
            yield piece
        assert inflater.eof and size == (self.width + 1) * self.height


def colors_of(png, left, top):
    """Returns a function that gives the color at a place on the panel."""
    rows = b"".join(png.pieces())

    def color(x, y):
        column, row = int((x - left) * png.pixels_per_mm), int((top - y) * png.pixels_per_mm)
        index = rows[row * (png.width + 1) + 1 + column]
        return tuple(png.chunks[b"PLTE"][0][3 * index : 3 * index + 3])

    return color


def check_first_template():
    """README.md's first example runs as it's shown, and its crossings have the colors it says."""
    run_example("A first template")
    color = colors_of(Png("tmp/plait.png"), left=-14, top=47)
    expected = [TINTS["surveyed"], TINTS["inferred"], TINTS["inferred"]]
    assert [color(x, 0) for x in (30, 90, 150)] == expected


def check_example():
    """At each crossing, the listed strap is whole, and has the tint that it should."""
    report = run(EXAMPLE, "--list", "-o", "stars.png", "--dpi", "150")
    assert "111 crossings: 11 surveyed, 100 inferred, 0 guessed\n0 conflicts\n" in report, report
    left, top = map(float, re.search(r"top left at (\S+),(\S+)", report).groups())
    color = colors_of(Png("stars.png"), left, top)

    def check_on_top(x, y, toward_x, toward_y, basis):
        angle = math.atan2(toward_y - y, toward_x - x)
        for ahead in range(-10, 11):
            assert color(x + ahead * math.cos(angle), y + ahead * math.sin(angle)) in TINTS.values()
        assert color(x, y) == TINTS[basis]
        return angle

    listed = re.findall(r"over (\S+),(\S+) toward (\S+),(\S+)  # (\w+)", report)
    assert len(listed) == 111
    for *numbers, basis in listed:
        x, y, *toward = map(float, numbers)
        angle = check_on_top(x, y, *toward, basis)
        for aside in (-5.75, 5.75):  # The middles of its two borders.
            assert color(x - aside * math.sin(angle), y + aside * math.cos(angle)) == BORDER

    # This goes straight from the survey to the pixels, without the program's own listing.
    with open(EXAMPLE) as survey:
        seen = re.findall(r"^over (\S+),(\S+) toward (\S+),(\S+)", survey.read(), re.M)
    assert len(seen) == 11
    for numbers in seen:
        check_on_top(*map(float, numbers), "surveyed")


def pieces_of(png):
    """Returns each row's runs of mostly light pixels, and a function that names a run's piece."""
    light = bytes(int(index % 33 < 16) for index in range(256))
    data, parents, rows = b"".join(png.pieces()).translate(light), {}, []

    def piece(run):
        while parents[run] != run:
            parents[run] = parents[parents[run]]
            run = parents[run]
        return run

    for y in range(png.height):
        row = data[y * (png.width + 1) + 1 : (y + 1) * (png.width + 1)]
        runs = [(y, *found.span()) for found in re.finditer(b"\x01+", row)]
        for run in runs:
            parents[run] = run
            for above in rows[-1] if rows else []:
                if above[1] <= run[2] and run[1] <= above[2]:
                    parents[piece(run)] = piece(above)
        rows.append(runs)
    return rows, piece


def check_pile(lines, expected):
    """These straps alternate, so each crossing has its own piece of face, apart from the ground."""
    with open("pile.survey", "w") as survey:
        survey.write(lines)
    command = ["pile.survey", "-o", "pile.png", "--dpi", "254"]
    assert run(*command) == expected
    left, top = map(float, re.search(r"top left at (\S+),(\S+)", expected).groups())
    rows, piece = pieces_of(Png("pile.png"))
    found = [piece(rows[0][0])]
    for x, y in re.findall(r"over (\S+),(\S+) toward", run("pile.survey", "--list")):
        column, row = int((float(x) - left) * 10), int((top - float(y)) * 10)
        [here] = [each for each in rows[row] if each[1] <= column < each[2]]
        found.append(piece(here))
    assert len(set(found)) == len(found), f"only {len(set(found))} pieces of {len(found)}"


def check_piles():
    check_pile(
        "width 14\nborder 1.5\nline -60,0 60,0\nline -50,-20 50,30\nline 50,-20 -50,30\n"
        "over 0,5 toward 50,30\n",
        "3 straps: 0 closed, 3 with ends\n3 crossings: 1 surveyed, 2 inferred, 0 guessed\n"
        "0 conflicts\npicture: 1400 x 820 pixels, 140 x 82 mm, top left at -70,46\n",
    )
    check_pile(
        "width 18\nborder 1.5\nloop 150,0 -121.4,88.2 46.4,-142.7 46.4,142.7 -121.4,-88.2\n"
        "loop 121.4,88.2 -150,0 121.4,-88.2 -46.4,142.7 -46.4,-142.7\n",
        "2 straps: 2 closed, 0 with ends\n30 crossings: 0 surveyed, 0 inferred, 30 guessed\n"
        "0 conflicts\npicture: 3780 x 3600 pixels, 378 x 360 mm, top left at -189,180\n",
    )


def checksum(paths):
    total = 0
    for path in paths:
        for piece in Png(path).pieces():
            total = zlib.crc32(piece, total)
    return total


def check_wall():
    """A wall of 2.4 meters square is 800 million pixels, and its strips are the same pixels."""
    with open("wall.survey", "w") as survey:
        survey.write("width 6\n")
        for star in range(400):
            x, y = 120 * (star % 20), 120 * (star // 20)
            angles = [3 * point * math.pi / 4 for point in range(8)]
            points = [f"{x + 60 * math.cos(a):.2f},{y + 60 * math.sin(a):.2f}" for a in angles]
            survey.write(f"loop {' '.join(points)}\n")

    # Each star crosses itself 16 times, and each of its neighbors once.
    assert "\n7,160 crossings" in run("wall.survey", "-o", "wall.png")
    assert "\n0 conflicts" in run("wall.survey", "-o", "roll", "--strips", "900")
    strips = [f"roll/strip-{number}-of-3.png" for number in (1, 2, 3)]
    assert checksum(strips) == checksum(["wall.png"])


check_first_template()
check_example()
check_piles()
check_wall()
