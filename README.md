# laserize

Turns an animation, drawn as one SVG file for each frame, into the points that a laser projector
traces. It joins touching strokes, orders them to shorten dark travel, and repeats points at sharp
corners. When a frame is over its budget, it coarsens curves, then drops minor strokes, and tells
you what it gave up.

## Running it

Build it with `stet build`, which writes tmp/main.

    $ tmp/main demo/*.svg --budget 600 --max-step 1500 -o tmp/show.ild
    frame 3 (demo/3.svg): coarsened curves by up to 32 units
    frame 4 (demo/4.svg): dropped path #star-1 on line 11, of importance 0
    frame 4 (demo/4.svg): coarsened curves by up to 62 units
    4 frames, 2 with sacrifices

- Frames play in the order given, so number a long series as 001.svg, 002.svg and so on.
- `--budget` is the points in each frame. 30,000 points a second at 30 frames a second allow 1,000.
  A frame that needs fewer is filled up with dark points, unless you give `--no-padding`.
- `--max-step` is the projector's limit on the distance between consecutive points, in ILDA units.
  The field is 65,536 units wide, and the page's longer side fills it.
- `-o` saves an `.ild` file (ILDA format 5), a `.csv` file with a row for each point, or an `.html`
  page that shows each frame's points, dark jumps and sacrifices.
- `--help` lists the settings for tolerances, joins and dwells.

It exits with 0 once the show is saved, sacrifices or not, with 1 for a drawing that it refuses, and
with 2 for a wrong option or a file that it can't read or write. It never saves part of a show.

## Drawing for it

It traces the `stroke` of paths and basic shapes, through groups and transforms. To protect a shape
or a group, give it a whole number as in `data-importance="2"`. Higher is more important, and the
default is 0. Among equals, shorter figures are dropped first.

If the strokes of some importance and above fit by themselves, less important ones never get one of
them dropped. In a frame with more than 20 different importances, that's promised only for the 20
highest. Below those, and among equally important strokes, fewer drops may sometimes have fitted
too, since dropping a stroke can cost points by adding a jump.

Text, images, clones, black strokes and shapes with only a fill are left out and listed. Style
sheets, clip paths, masks, dashes, gradient strokes and animation inside a file are refused, since
ignoring them could put light where you drew none.

## What's proved, and what's tested

Proved, for any strokes and settings:
- No frame has more points than its budget, and a padded frame has exactly that many.
- Consecutive points are never farther apart than `--max-step`. That holds between any two frames
  too, since each starts and ends dark in the middle of the field.
- The beam is dark between unconnected strokes. Every lit move is, to within rounding, on a straight
  line between two vertices of one kept stroke, or of a chain of kept strokes whose ends touch.
- Each stroke is either kept or dropped, and no kept stroke is less important than a dropped one.
- A frame that drops strokes has exactly the points that you'd get by deleting those strokes
  yourself. If you delete all but the last one listed, the drawing still doesn't fit.
- For each of a frame's 20 highest importances, if the strokes of that importance and above fit by
  themselves, none of them is dropped.
- A frame's ILDA records hold exactly its positions, and which of them are dark.

Only tested:
- Reading SVG into strokes, and the command line into settings.
- That every kept stroke is drawn, in its color and within the tolerance, with its corners repeated.
- That touching strokes do get joined, and that ordering shortens dark travel. It isn't always the
  shortest possible.
- That a frame which fits loses nothing, and that coarsening comes before dropping. Above, a
  drawing "fits" if laserize finds a way to draw all of it, and that search is only tested.
- The list of sacrifices, ILDA headers and colors, CSV, the preview's markup, and saving the file.
