#!/usr/bin/env python3
"""Checks the rules about zones on the built program's CSV file, with none of its code."""
import cmath
import math
import os
import random
import re
import subprocess

REACH = 32767
ROUNDING = 3
UNFLIPPED = ("", "1")
FLIPS = [("--flip-x", "-1 1"), ("--flip-y", "1 -1"), ("--flip-x --flip-y", "-1")]


def cross(a, b):
    """It's exact, since places are complex numbers with small whole parts."""
    return a.real * b.imag - a.imag * b.real


def distance_to_line(point, start, end):
    along = ((point - start) / (end - start)).real if start != end else 0
    return abs(point - (start + (end - start) * min(max(along, 0), 1)))


def whole(place):
    return complex(round(place.real), round(place.imag))


def somewhere(reach):
    return complex(random.randint(-reach, reach), random.randint(-reach, reach))


class Zone:
    """A speck, a sliver or a broad polygon, which goes round either way."""

    def __init__(self, name):
        self.name = name
        center, heading = somewhere(2500), cmath.rect(1, random.uniform(0, math.tau))
        long, wide = random.choice([(9, 9), (3000, 6), (900, 500), (400, 400)])
        count = 3 if wide < 10 else random.randint(3, 7)
        way = random.choice([1, -1])
        spokes = [cmath.rect(1, way * math.tau * i / count) for i in range(count)]
        self.corners = [
            whole(center + heading * complex(long * spoke.real, wide * spoke.imag))
            for spoke in spokes
        ]
        self.sides = list(zip(self.corners, self.corners[1:] + self.corners[:1]))

    def line(self):
        return " ".join([self.name] + [f"{at.real:.0f},{at.imag:.0f}" for at in self.corners])

    def distance(self, start, end):
        hands = [cross(b - a, start - a) for a, b in self.sides]
        if min(hands) >= 0 or max(hands) <= 0:
            return 0
        for a, b in self.sides:
            if (
                cross(b - a, start - a) * cross(b - a, end - a) < 0
                and cross(end - start, a - start) * cross(end - start, b - start) < 0
            ):
                return 0
        return min(
            *(distance_to_line(at, start, end) for at in self.corners),
            *(distance_to_line(at, a, b) for at in [start, end] for a, b in self.sides),
        )


class Shape:
    """A circle or a polyline, which often passes a zone's corner by a few units."""

    def __init__(self, number, zones):
        self.number = number
        graze = random.choice(random.choice(zones).corners) + somewhere(random.choice([2, 12, 90]))
        common = f'id="s{number}" stroke="rgb(255,0,{number})"'
        if random.random() < 0.5:
            center = graze + 100 + somewhere(random.choice([90, 1500]))
            radius = abs(graze - center)
            self.svg = f'<circle {common} cx="{center.real}" cy="{-center.imag}" r="{radius}"/>'
            places = [center + cmath.rect(radius, math.tau * i / 180) for i in range(181)]
        else:
            way = somewhere(1500)
            places = [graze - way, graze + way * random.randint(0, 1), somewhere(3000)]
            points = " ".join(f"{at.real},{-at.imag}" for at in places)
            self.svg = f'<polyline {common} points="{points}"/>'

        edges = list(zip(places, places[1:]))
        self.distances = {zone.name: min(zone.distance(a, b) for a, b in edges) for zone in zones}
        spots = [a + (b - a) * random.random() for a, b in random.choices(edges, k=30)]
        self.samples = [at for at in spots if all(zone.distance(at, at) > 8 for zone in zones)]


def check_frame(points, shapes, zones, report, fine):
    steps = zip(points, points[1:])
    moves = {(a, b, number) for (a, _), (b, number) in steps if number is not None}
    assert all(zone.distance(a, b) > 0 for a, b, _ in moves for zone in zones)

    tolerance = max([fine] + [int(units) for units in re.findall(r"up to (\d+) units", report)])
    for shape in shapes:
        listed = re.search(rf"(cut|removed) \w+ #s{shape.number} .*to keep out of (.*)", report)
        named = listed[2].split(", ") if listed else []
        assert named == [name for name in shape.distances if name in named]
        for name, distance in shape.distances.items():
            assert distance <= 8 if name in named else distance > 0

        own = [(a, b) for a, b, number in moves if number == shape.number]
        if listed and listed[1] == "removed":
            assert not own and not shape.samples
        elif not re.search(rf"dropped .*#s{shape.number} ", report):
            assert own
            for at in shape.samples:
                assert any(distance_to_line(at, a, b) <= tolerance + ROUNDING for a, b in own)


def check_show(zones, drawings, flip, budget, step, fine, gap):
    """Each file has its shapes' mirror image, so the flip has to bring them back to the zones."""
    switches, scale = flip
    names = [f"{index}.svg" for index in range(len(drawings))]
    for name, shapes in zip(names, drawings):
        with open(name, "w") as file:
            body = f'<g transform="scale({scale})">{"".join(shape.svg for shape in shapes)}</g>'
            file.write(f'<svg viewBox="{-REACH} {-REACH} {2 * REACH} {2 * REACH}">{body}</svg>')

    options = f"--budget {budget} --max-step {step} --tolerance {fine} --max-tolerance 2000"
    options += f" --join-gap {gap} --zones venue.txt {switches} -o show.csv"
    command = [os.environ["PROGRAM"], *names, *options.split()]
    report = subprocess.check_output(command, text=True).splitlines()

    frames = [[] for _ in drawings]
    with open("show.csv") as file:
        for row in file.readlines()[1:]:
            frame, x, y, lit, _, _, blue = map(int, row.split(","))
            frames[frame - 1].append((complex(x, y), blue if lit else None))

    for name, points, shapes in zip(names, frames, drawings):
        assert len(points) == budget
        assert all(abs(b - a) <= step for (a, _), (b, _) in zip(points, points[1:]))
        check_frame(points, shapes, zones, "\n".join(x for x in report if f"({name})" in x), fine)


random.seed(1)
for turn in range(10):
    zones = [Zone(f"z{number}") for number in range(random.randint(1, 6))]
    drawings = [[Shape(number, zones) for number in range(6)] for _ in range(8)]
    with open("venue.txt", "w") as file:
        file.write("\n".join(zone.line() for zone in zones))

    for settings in [(2000, 47, 1, 0), (200, 700, 16, 16), (300, 100_000, 2000, 3000)]:
        for flip in [UNFLIPPED, FLIPS[turn % len(FLIPS)]]:
            check_show(zones, drawings, flip, *settings)
