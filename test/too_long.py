#!/usr/bin/env python3
"""Runs a large drawing in which each stroke takes most of the largest budget, or more than all."""
import math

from shows import CENTERED, convert

lengths = [200, 495] * 50_000
tips = [(length * math.cos(i), length * math.sin(i)) for i, length in enumerate(lengths)]
shapes = [f'<path id="{i}" d="M{x} {y} L{-x} {-y}"/>' for i, (x, y) in enumerate(tips)]
report = convert(shapes, budget=60000, max_step=2, page=CENTERED, timeout=30).splitlines()

dropped = [int(line.split("#")[1].split()[0]) for line in report[:-1]]
assert {lengths[i] for i in dropped[:50_000]} == {495}
assert len(dropped) < len(lengths)
