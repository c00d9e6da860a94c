#!/usr/bin/env python3
"""Runs README.md's worked repair as it's shown, and rebuilds many losses on a large wall."""
import math
import random

from harness import run, run_example, words


def check_worked_repair():
    arguments, [addition, after] = run_example("A worked repair")
    with open(arguments[0], "a") as example:
        example.write(addition)
    assert run(*arguments) == after


def ring(center, radius, count, step=1):
    angles = [2 * math.pi * step * index / count for index in range(count)]
    return [center + radius * complex(math.cos(angle), math.sin(angle)) for angle in angles]


def check_wall():
    """Of 400 stars, 100 have only their points left. Each is rebuilt from the one on its left."""
    rng = random.Random(1)

    def stop(tip, toward):
        error = complex(rng.uniform(-0.5, 0.5), rng.uniform(-0.5, 0.5))
        return tip + (toward - tip) * rng.uniform(0.1, 0.2) + error

    with open("wall.survey", "w") as survey:
        survey.write("width 6\n")
        for star in range(400):
            row, column = divmod(star, 20)
            center = 120 * complex(column, row)
            tips = ring(center, 60, 8, step=3)
            if row % 2 == 0 or column % 2 == 0:
                survey.write(f"loop {words(tips, 2)}\n")
                continue
            for index, tip in enumerate(tips):
                ends = stop(tip, tips[index - 1]), stop(tip, tips[(index + 1) % 8])
                survey.write(f"line {words([ends[0], tip, ends[1]], 2)}\n")
            left, middle, right = words([center - 120, center, center + 120], 2).split()
            survey.write(f"loss {words(ring(center, 45, 40), 2)}\n")
            survey.write(f"copy {left} toward {middle} onto {middle} toward {right}\n")

    report = run("wall.survey", "-o", "wall.png")
    assert " closed, 0 with ends\n7,160 crossings" in report and "\n0 conflicts" in report, report
    assert report.count(" mm of strap, 16 crossings, 0 loose ends\n") == 100, report


check_worked_repair()
check_wall()
