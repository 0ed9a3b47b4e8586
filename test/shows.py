"""Writes a large drawing and runs the built program on it, for the scripts beside this file."""
import os
import subprocess

CORNERED = "0 0 1000 1000"
CENTERED = "-500 -500 1000 1000"


def convert(
    shapes, budget, max_step=1000, page=CORNERED, frames=1, zones=(), options=(), timeout=60
):
    """Returns the list of sacrifices, once it's checked that the whole show was saved in time."""
    with open("a", "w") as file:
        file.write(f'<svg viewBox="{page}" stroke="red">{"".join(shapes)}</svg>')
    limits = ["--budget", str(budget), "--max-step", str(max_step), *options]
    if zones:
        with open("venue", "w") as file:
            file.writelines(f"zone-{i} {corners}\n" for i, corners in enumerate(zones))
        limits += ["--zones", "venue"]
    command = [os.environ["PROGRAM"], *["a"] * frames, *limits, "-o", "show.ild"]
    report = subprocess.check_output(command, text=True, timeout=timeout)
    assert os.path.getsize("show.ild") == frames * (32 + 8 * budget) + 32
    return report
