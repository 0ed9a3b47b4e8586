#!/usr/bin/env python3
"""Runs a large drawing in which each stroke takes most of the largest budget, or more than all."""
import math
import os
import subprocess

lengths = [200, 495] * 50_000
with open("a", "w") as file:
    file.write('<svg viewBox="-500 -500 1000 1000" stroke="red">')
    for i, length in enumerate(lengths):
        x, y = length * math.cos(i), length * math.sin(i)
        file.write(f'<path id="{i}" d="M{x} {y} L{-x} {-y}"/>')
    file.write("</svg>")

command = [os.environ["PROGRAM"], "a", "--budget", "60000", "--max-step", "2", "-o", "show.ild"]
report = subprocess.check_output(command, text=True, timeout=30).splitlines()

dropped = [int(line.split("#")[1].split()[0]) for line in report[:-1]]
assert {lengths[i] for i in dropped[:50_000]} == {495}
assert len(dropped) < len(lengths)
