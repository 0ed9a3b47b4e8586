#!/usr/bin/env python3
"""Checks the rules on the built program's ILDA file, with a reader that shares none of its code."""
import math
import os
import random
import re
import struct
import subprocess

REACH = 32767
ROUNDING = 4


def distance_to_line(point, start, end):
    along = ((point - start) / (end - start)).real
    return abs(point - (start + (end - start) * min(max(along, 0), 1)))


class Stroke:
    """A circle or a polyline, on a grid where ends often touch. Places are complex numbers."""

    def __init__(self):
        grid = [complex(x, y) * 7000 for x in range(-3, 4) for y in range(-3, 4)]
        self.places = random.sample(grid, random.randint(2, 4))
        self.radius = random.choice([None, None, 300, 2500, 7000])
        self.importance = random.randint(-2, 2)

    def svg(self, number):
        common = f'id="s{number}" stroke="rgb(255,0,{number})" data-importance="{self.importance}"'
        if self.radius:
            center = self.places[0]
            return f'<circle {common} cx="{center.real}" cy="{-center.imag}" r="{self.radius}"/>'
        points = " ".join(f"{place.real},{-place.imag}" for place in self.places)
        return f'<polyline {common} points="{points}"/>'

    def distance(self, point):
        if self.radius:
            return abs(abs(point - self.places[0]) - self.radius)
        return min(distance_to_line(point, a, b) for a, b in zip(self.places, self.places[1:]))


def read_frames(data):
    """Yields each frame as a list of (place, stroke number or None)."""
    while True:
        magic, code, count = struct.unpack_from(">4s3xB16xH", data)
        assert (magic, code) == (b"ILDA", 5)
        if count == 0:
            return
        records = struct.iter_unpack(">hhBBxx", data[32 : 32 + 8 * count])
        yield [(complex(x, y), None if status & 0x40 else blue) for x, y, status, blue in records]
        data = data[32 + 8 * count :]


def check_frame(points, strokes, report):
    tolerance = max([16] + [int(units) for units in re.findall(r"up to (\d+) units", report)])
    for (before, _), (place, number) in zip(points, points[1:]):
        if number is not None:
            for lit in [before, (before + place) / 2, place]:
                assert strokes[number].distance(lit) <= tolerance + ROUNDING

    drawn = {number for _, number in points if number is not None}
    dropped = [int(number) for number in re.findall(r"dropped \w+ #s(\d+)", report)]
    assert sorted([*drawn, *dropped]) == list(range(len(strokes)))
    assert all(strokes[a].importance <= strokes[b].importance for a in dropped for b in drawn)


random.seed(1)
drawings = [[Stroke() for _ in range(random.randint(0, 20))] for _ in range(100)]
names = [f"{index}.svg" for index in range(len(drawings))]
for name, strokes in zip(names, drawings):
    shapes = "".join(stroke.svg(number) for number, stroke in enumerate(strokes))
    with open(name, "w") as file:
        file.write(f'<svg viewBox="{-REACH} {-REACH} {2 * REACH} {2 * REACH}">{shapes}</svg>')

for budget, step in [(1, 2), (150, 100_000), (500, 1500), (3000, 97)]:
    limits = ["--budget", str(budget), "--max-step", str(step)]
    command = [os.environ["PROGRAM"], *names, *limits, "-o", "show.ild"]
    report = subprocess.check_output(command, text=True).splitlines()
    with open("show.ild", "rb") as file:
        frames = list(read_frames(file.read()))

    assert [len(points) for points in frames] == [budget] * len(drawings)
    looped = [place for points in frames + frames[:1] for place, _ in points]
    assert all(abs(b - a) <= step for a, b in zip(looped, looped[1:]))
    for name, points, strokes in zip(names, frames, drawings):
        check_frame(points, strokes, "\n".join(line for line in report if f"({name})" in line))
