#!/usr/bin/env python3
"""Runs the built program on presses far wider than real ones, and checks what it prints against
the input files in exact fractions."""
import math
import os
import random
import subprocess
from fractions import Fraction


def bell_press(strips, keys, smear):
    return [
        [math.exp(-0.5 * (((strip + 0.5) * keys / strips - key - 0.5) / smear) ** 2) for key in range(keys)]
        for strip in range(strips)
    ]


def run(spread, coverage, options):
    """Returns the printed openings, the printed errors and the lines after the verdict. With
    --click, it also checks that each opening is exactly its clicks times the size."""
    with open("press", "w") as file:
        file.writelines(" ".join(map(repr, row)) + "\n" for row in spread)
    with open("job", "w") as file:
        file.write(" ".join(map(repr, coverage)))

    command = [os.environ["PROGRAM"], "press", "job", "--full", *options]
    output = subprocess.run(command, check=True, stdout=subprocess.PIPE, text=True).stdout
    keys, strips, ending = (block.splitlines() for block in output.split("\n\n"))
    openings = [Fraction(line.split()[1]) for line in keys[1:]]
    if "--click" in options:
        assert ending[0].startswith("Rounded to whole clicks,"), ending[0]
        click = Fraction(options[options.index("--click") + 1])
        assert openings == [int(line.split()[2]) * click for line in keys[1:]]
    else:
        assert ending[0].startswith("Optimal:"), ending[0]
    return openings, [float(line.split()[3]) for line in strips[1:]], ending[1:]


def dot(a, b):
    return sum(x * y for x, y in zip(a, b) if x and y)


def check_errors(spread, coverage, options):
    """Checks the printed errors, and returns the job and its answer as fractions."""
    openings, printed_errors, ending = run(spread, coverage, options)
    rows = [[Fraction(repr(x)) if x else 0 for x in row] for row in spread]
    needs = [Fraction(repr(x)) for x in coverage]
    errors = [dot(row, openings) - needed for row, needed in zip(rows, needs)]
    assert printed_errors == [float(error) for error in errors]
    assert len(openings) == len(rows[0])
    return rows, needs, openings, errors, ending


def check(spread, coverage):
    """Checks the openings and the errors, and returns the lines about alike groups."""
    rows, needs, openings, errors, groups = check_errors(spread, coverage, [])
    allowed_saving = dot(needs, needs) / Fraction(10**18)
    for opening, effect in zip(openings, zip(*rows)):
        assert opening >= 0
        slope, curvature = dot(effect, errors), dot(effect, effect)
        move = max(-slope / curvature, -opening) if curvature else 0
        assert -(2 * move * slope + move * move * curvature) <= allowed_saving
    return groups


def check_with_limits(spread, coverage, limits):
    """Checks that the limits hold exactly, and that no run of keys has a move worth making."""
    options = [word for pair in limits.items() for word in pair]
    rows, needs, openings, errors, ending = check_errors(spread, coverage, options)
    most, step = (Fraction(limits.get(name, 10**400)) for name in ("--max", "--step"))
    assert all(0 <= opening <= most for opening in openings)
    assert all(abs(a - b) <= step for a, b in zip(openings, openings[1:]))

    is_short = any(needed > most * sum(row) for row, needed in zip(rows, needs))
    assert any(line.startswith("Out of reach:") for line in ending) == (is_short and "--max" in limits)

    allowed_saving = dot(needs, needs) / Fraction(10**12)
    keys = [(dot(effect, errors), dot(effect, effect)) for effect in zip(*rows)]
    for first in range(len(keys)):
        slope, least_curvature, up, down = 0, 0, most, most
        for last in range(first, len(keys)):
            slope, least_curvature = slope + keys[last][0], least_curvature + keys[last][1]
            up, down = min(up, most - openings[last]), min(down, openings[last])
            way, room = (1, up) if slope < 0 else (-1, down)
            for key, beside in (first, first - 1), (last, last + 1):
                if 0 <= beside < len(keys):
                    room = min(room, step - way * (openings[key] - openings[beside]))

            # Each of these is at least what the run's best move saves.
            assert 2 * abs(slope) * room <= allowed_saving or slope**2 <= allowed_saving * least_curvature


def check_with_click(spread, coverage, limits, click):
    """Checks that the limits hold exactly, and that each key gets the click that's nearest to its
    opening under the whole clicks in those limits."""
    options = [word for pair in limits.items() for word in pair]
    _, _, openings, _, ending = check_errors(spread, coverage, [*options, "--click", click])
    most, step = (Fraction(limits.get(name, 10**400)) for name in ("--max", "--step"))
    assert all(0 <= opening <= most for opening in openings)
    assert all(abs(a - b) <= step for a, b in zip(openings, openings[1:]))

    size = Fraction(click)
    whole = {name: repr(float(Fraction(limit) // size * size)) for name, limit in limits.items()}
    unrounded, _, plain_ending = run(spread, coverage, [word for pair in whole.items() for word in pair])
    assert ending == plain_ending
    assert all(2 * abs(a - b) <= size for a, b in zip(openings, unrounded))


def main():
    rng = random.Random(1)

    def job(strips):
        return [max(rng.uniform(-20, 100), 0.0) for _ in range(strips)]

    twins = bell_press(400, 400, 0.6)
    for row in twins:
        row[200] = 0.9 * row[199]
    groups = check(twins, job(400))
    assert len(groups) == 1 and "keys 200 and 201 apart" in groups[0], groups

    assert check(bell_press(600, 60, 0.6), job(600)) == []
    assert len(check(bell_press(100, 100, 4.0), job(100))) == 1
    assert len(check(bell_press(50, 200, 3.0), job(50))) == 1

    measured = [[round(x, 3) for x in row] for row in bell_press(300, 300, 0.8)]
    for row in measured:
        row[100:104] = [0.0] * 4
    check_with_limits(measured, job(300), {"--max": "40", "--step": "7.3"})
    for limits in {"--max": "20"}, {"--step": "0.1"}, {"--max": "30", "--step": "10"}:
        check_with_limits(bell_press(64, 64, 1.0), job(64), limits)
        check_with_limits(bell_press(20, 80, 3.0), job(20), limits)

    check_with_click(measured, job(300), {}, "0.001")
    check_with_click(measured, job(300), {"--max": "40", "--step": "7.3"}, "0.1")
    check_with_click(measured, job(300), {"--max": "40", "--step": "7.3"}, "1.5")

    # Most multiples of this have more digits than a float holds.
    third = "0.3333333333333333"
    check_with_click(bell_press(64, 64, 1.0), job(64), {"--step": third}, third)


if __name__ == "__main__":
    main()
