#!/usr/bin/env python3
"""Runs very long lines in which a search for ripples could look far ahead from every vertex."""
import cmath
import math
import os
import subprocess


def convert(places, max_tolerance):
    points = " ".join(f"{at.real:.4f},{at.imag:.4f}" for at in places)
    with open("a", "w") as file:
        file.write('<svg viewBox="-500 -500 1000 1000" stroke="red">')
        file.write(f'<polyline points="{points}"/></svg>')
    limits = ["--budget", "20000", "--max-step", "1000", "--max-tolerance", str(max_tolerance)]
    command = [os.environ["PROGRAM"], "a", *limits, "-o", "show.ild"]
    return subprocess.check_output(command, text=True, timeout=60)


many = range(500_000)
spiral = [cmath.rect(50 + i / 1250 + 2 * math.sin(i / 3), i / 3000) for i in many]

# This goes too short a way for any chord to be ten times as long as it's high.
coil = [cmath.rect(3, i / 3) + i / 25_000 for i in many]

for max_tolerance in [512, 65535]:
    assert "dropped" not in convert(spiral, max_tolerance)
    assert "dropped" in convert(coil, max_tolerance)
