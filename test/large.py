#!/usr/bin/env python3
"""Runs the longest show, and drawings whose time could grow with the square of their size."""
import math
import random

from shows import convert


def somewhere(width):
    return f"{random.uniform(0, width)},{random.uniform(0, width)} "


random.seed(1)
many = range(100_000)
scattered = [f'<path d="M{somewhere(1000)} l3 2"/>' for _ in many]
rays = [f'<path d="M500 500 l{400 * math.cos(i)} {400 * math.sin(i)}"/>' for i in many]
scribble = [f'<polyline points="{"".join(somewhere(5) for _ in many)}"/>']

for drawing in [scattered, rays, scribble]:
    convert(drawing, budget=65535)

# With a stroke of each lower importance, nearly all of a drawing is planned 21 times.
sparks = [f'<path data-importance="-{i}" d="M{somewhere(1000)} h5"/>' for i in range(1, 21)]
curves = [f'<path d="M{somewhere(900)} c30 0 50 20 50 50"/>' for _ in many]
arcs = "".join(f"Q{somewhere(1000)}{somewhere(1000)}" for _ in range(20_000))
for drawing in [curves, [f'<path d="M500 500 {arcs}"/>']]:
    convert(drawing + sparks, budget=65535)

convert([f'<g data-importance="{i}">{scattered[i]}</g>' for i in many], budget=65535)
convert(['<path d="M500 500 h9"/>'], budget=20, frames=65535)

# The wall parts the rays where they meet, so each end there is near thousands that are hidden.
spots = [(x, y) for x in [-24000, -8000, 8000, 24000] for y in [-20000, 0, 20000]][1:]
venue = ["-1,-32768 1,32767"] + [f"{x - 4000},{y} {x},{y + 5000} {x + 4000},{y}" for x, y in spots]
for drawing in [rays, curves]:
    convert(drawing, budget=65535, zones=venue)

convert(scattered, budget=65535, zones=venue, options=["--flip-x", "--flip-y"])
