#!/usr/bin/env python3
"""Runs README.md's framed panel as it's shown, and tucks the ends of a large lattice."""
from harness import run, run_example


def check_framed_panel():
    arguments, [first_tucks] = run_example("Tucking ends under a frame")
    listing = run(arguments[0], "--list")
    assert listing[listing.index("tucked end at") :].startswith(first_tucks), listing


def check_lattice():
    """A frame 4 meters square holds 800 slanting straps, many of which cross just inside it."""
    side = 4000
    with open("lattice.survey", "w") as survey:
        survey.write(f"tuck\nwidth 8\nloop 0,0 {side},0 {side},{side} 0,{side}\n")
        for at in range(6, side, 20):
            survey.write(f"line {at},0 {side},{side - at}\nline 0,{at} {side - at},{side}\n")
            survey.write(f"line {at + 10},0 0,{at + 10}\nline {side},{at} {at},{side}\n")

    report = run("lattice.survey", "-o", "lattice.png", "--dpi", "100")
    assert "\n80,400 crossings" in report and "\n1,600 tucked ends\n0 conflicts\n" in report, report


check_framed_panel()
check_lattice()
