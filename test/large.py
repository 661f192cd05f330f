#!/usr/bin/env python3
"""Runs the built program on presses far wider than real ones, and checks what it prints against
the input files in exact fractions."""
import math
import os
import random
import subprocess
from fractions import Fraction


def bell_press(strips, keys, smear):
    return [
        [math.exp(-0.5 * (((strip + 0.5) * keys / strips - key - 0.5) / smear) ** 2) for key in range(keys)]
        for strip in range(strips)
    ]


def run(spread, coverage):
    """Returns the printed openings, the printed errors and the lines about alike groups."""
    with open("press", "w") as file:
        file.writelines(" ".join(map(repr, row)) + "\n" for row in spread)
    with open("job", "w") as file:
        file.write(" ".join(map(repr, coverage)))

    command = [os.environ["PROGRAM"], "press", "job", "--full"]
    output = subprocess.run(command, check=True, stdout=subprocess.PIPE, text=True).stdout
    keys, strips, ending = (block.splitlines() for block in output.split("\n\n"))
    assert ending[0].startswith("Optimal:"), ending[0]
    openings = [Fraction(line.split()[1]) for line in keys[1:]]
    return openings, [float(line.split()[3]) for line in strips[1:]], ending[1:]


def dot(a, b):
    return sum(x * y for x, y in zip(a, b) if x and y)


def check(spread, coverage):
    """Checks the openings and the errors, and returns the lines about alike groups."""
    openings, printed_errors, groups = run(spread, coverage)
    rows = [[Fraction(repr(x)) if x else 0 for x in row] for row in spread]
    needs = [Fraction(repr(x)) for x in coverage]
    errors = [dot(row, openings) - needed for row, needed in zip(rows, needs)]
    assert printed_errors == [float(error) for error in errors]
    assert len(openings) == len(rows[0])

    allowed_saving = dot(needs, needs) / Fraction(10**18)
    for opening, effect in zip(openings, zip(*rows)):
        assert opening >= 0
        slope, curvature = dot(effect, errors), dot(effect, effect)
        move = max(-slope / curvature, -opening) if curvature else 0
        assert -(2 * move * slope + move * move * curvature) <= allowed_saving
    return groups


def main():
    rng = random.Random(1)

    def job(strips):
        return [max(rng.uniform(-20, 100), 0.0) for _ in range(strips)]

    twins = bell_press(400, 400, 0.6)
    for row in twins:
        row[200] = 0.9 * row[199]
    groups = check(twins, job(400))
    assert len(groups) == 1 and "keys 200 and 201 apart" in groups[0], groups

    assert check(bell_press(600, 60, 0.6), job(600)) == []
    assert len(check(bell_press(100, 100, 4.0), job(100))) == 1
    assert len(check(bell_press(50, 200, 3.0), job(50))) == 1


if __name__ == "__main__":
    main()
