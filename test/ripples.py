#!/usr/bin/env python3
"""Runs very long lines in which a search for ripples could look far ahead from every vertex."""
import cmath
import math

from shows import CENTERED, convert


def sacrifices(places, max_tolerance):
    points = " ".join(f"{at.real:.4f},{at.imag:.4f}" for at in places)
    options = ["--max-tolerance", str(max_tolerance)]
    return convert([f'<polyline points="{points}"/>'], budget=20000, page=CENTERED, options=options)


many = range(500_000)
spiral = [cmath.rect(50 + i / 1250 + 2 * math.sin(i / 3), i / 3000) for i in many]

# This goes too short a way for any chord to be ten times as long as it's high.
coil = [cmath.rect(3, i / 3) + i / 25_000 for i in many]

for max_tolerance in [512, 65535]:
    assert "dropped" not in sacrifices(spiral, max_tolerance)
    assert "dropped" in sacrifices(coil, max_tolerance)
