# laserize

laserize turns an animation, drawn as one SVG file for each frame, into the points that a laser
projector traces. It joins touching strokes, orders them to shorten dark travel, and repeats points
at sharp corners. When a frame needs more points than the projector has time for, it coarsens
curves, then smooths ripples, then drops minor strokes, and tells you what it gave up.

## Running it

Run `stet build` in this folder, which writes the program to tmp/main. Then convert the demo:

    $ tmp/main demo/*.svg --budget 600 --max-step 1500 -o tmp/show.ild
    frame 3 (demo/3.svg): coarsened curves by up to 32 units
    frame 4 (demo/4.svg): dropped path #star-1 on line 11, of importance 0
    frame 4 (demo/4.svg): coarsened curves by up to 62 units
    4 frames, 2 with sacrifices

It saves the show, and prints the list of sacrifices.

- Frames play in the order given, so number a long series as 001.svg, 002.svg and so on.
- `--budget` is the number of points in each frame. A projector that traces 30,000 points a second,
  at 30 frames a second, allows 1,000.
- `--max-step` is the projector's limit on the distance between consecutive points, in ILDA units.
  The field is 65,536 units wide, and the page's longer side fills it.
- `-o` saves an `.ild` file (ILDA format 5), a `.csv` file with a row for each point, or an `.html`
  page that shows each frame's points, dark jumps and sacrifices.
- `--flip-x` swaps left and right, as for a rear screen, and `--flip-y` swaps top and bottom. Give
  both for a projector that hangs upside down.
- `--help` lists the settings for tolerances, joins and dwells.

laserize traces the `stroke` of paths and basic shapes, through groups and transforms. It lists what
it has to leave out, such as text, and refuses a drawing that uses something like a clip path. To
protect a shape or a group from being dropped, give it a whole number as in `data-importance="2"`.
Higher is more important, and the default is 0.

## Keeping out of the crowd

A zone is a place that light must never reach. Give each one a line in a file, with its name and its
corners, as demo/venue.txt does:

    # Town hall
    crowd -32768,-32768 32767,-24000
    balcony 12000,9000 32767,15000 32767,22000 12000,14000
    camera -17000,-1000 -15000,1000

Then name that file with `--zones`:

    $ tmp/main demo/2.svg --zones demo/venue.txt --budget 600 --max-step 1500 -o tmp/show.html
    frame 1 (demo/2.svg): cut path #wave on line 4, to keep out of crowd
    frame 1 (demo/2.svg): cut circle #ring-1 on line 6, to keep out of balcony, camera
    1 frame, 1 with sacrifices

**Zones don't replace a projector's own safety measures,** such as masks, scan-fail protection and
an emergency stop. They only shape the saved points, and know nothing of how the projector is aimed,
how wide its beam is, or how far its mirrors and blanking lag. So draw them with room to spare.

## What's proved, and what's only tested

`stet prove --thorough` checks the proofs, and `stet test --thorough --scripts` runs the tests. The
proofs start once a drawing has been read as strokes, and hold for any strokes and settings. The
fine print defines their terms.

These rules about the points are proved exactly:
- No frame has more points than its budget, and a padded frame has just that many.
- Consecutive points are never farther apart than `--max-step`. That holds between any two frames
  too, since each starts and ends dark in the middle of the field.
- No lit move touches a zone that was read from the zone file, with or without a flip.
- Flipping a frame's points changes just the signs asked for, and keeps their order and colors.
- A frame's ILDA section holds its number of points, their positions and colors, and which of them
  are dark.

These rules about the picture are proved to within rounding to whole units:
- The beam is dark between unconnected strokes. Every lit move runs between places on one kept
  stroke, or on a chain of kept strokes whose ends are within `--join-gap`.
- The beam takes no shortcuts, such as across the mouth of a U. Every lit move stays within the
  frame's tolerance of the kept strokes and the gaps that join them.
- All of every kept stroke is drawn, in its color, within the frame's tolerance.

These rules about sacrifices are proved:
- Each stroke is either kept or dropped, and no kept stroke is less important than a dropped one.
- Each dropped stroke has its own line in the list, in the order in which they were dropped.
  Coarsening has a line too, and so does each shape that was found to be left out or cut.
- A frame that fits drops nothing. The fine print has the proved rules on how far it's coarsened,
  and on which strokes are spared if it doesn't fit.

The proofs stop short in three ways:
- Whether a drawing fits depends on how laserize joins, orders and traces it. Another way might take
  fewer points, and that its way is thrifty is only tested.
- The proofs about the picture and about sacrifices are of a frame before it's flipped.
- They're about runs that finish. It isn't proved that laserize never crashes or hangs, and its
  indexes and arithmetic are checked as it runs.

The rest is only tested:
- SVG is read into the right strokes, with arcs of any size, and the right things are hidden, left
  out or refused.
- The command line and the zone file are read correctly, and their settings and zones are passed on.
- Cutting takes nothing that's more than 8 units from every zone, its pieces lie on the line that
  was drawn, and the right shapes and zones are named.
- Ripples are found and smoothed, and no chord cuts deeper than a tenth of its length, unless
  `--tolerance` allows that.
- The beam repeats points at sharp corners, at ends and after jumps, and nowhere else.
- Nothing is lit in a wrong color.
- A run with a flip gives the mirrored points and the same list as a run without, unless a zone is
  in the way of just one of them.
- Equally important strokes go shortest figure first, after those that are too long, and copies go
  in the file's order.
- Touching strokes do get joined, and ordering shortens dark travel, though not always to the least
  possible.
- Each frame reaches the file, and its sacrifices reach the screen in the right words.
- The rest of the ILDA file, the CSV file and the preview are written and saved correctly.

## Fine print

NOTES.md has the smaller rules that aren't given here.

### Terms

- A *stroke* is one unbroken line, or each piece of it that the page's edge and the zones leave.
  Its curves are already runs of short edges.
- A *lit move* is the straight line to a lit point from the point before.
- A drawing *fits* if its points are within the budget at `--tolerance`, or at twice that, and so on
  up to `--max-tolerance`. Failing that, it fits if they are at `--max-tolerance` once its ripples
  are smoothed.
- A stroke is *too long* if a drawing of it alone doesn't fit.
- A *frame's tolerance* is `--tolerance`, or the distance that's listed if its curves were
  coarsened. It's never more than `--max-tolerance`.

### What's saved

It exits with 0 once the show is saved, sacrifices or not, with 1 for a drawing that it refuses, and
with 2 for a wrong option, a wrong zone file, or a file that it can't read or write. It never saves
part of a show.

A frame that needs fewer points than its budget is filled up with dark ones, unless you give
`--no-padding`.

`--flip-x` saves a point at x,y as -x,y, and `--flip-y` saves it as x,-y. Only the signs change, in
every frame and kind of file, so a show needs no new tuning, unless zones are in its way.

### What's sacrificed

These rules are proved too:
- A frame that fits gets the finest of the doubled tolerances at which it does. Its ripples are only
  smoothed if it needs that, and it then gets the finest at which it fits that way.
- A frame that drops strokes has exactly the points that you'd get by deleting those strokes
  yourself. If you delete all but the last one listed, the drawing still doesn't fit.
- For each of a frame's 20 highest importances, if the strokes of that importance and above fit by
  themselves, none of them is dropped. If they fit once that importance loses its strokes that are
  too long, none of the rest is dropped.
- A frame that has strokes goes dark only if each of its most important strokes is too long.
- A stroke that fits alone is never dropped while an equally important one that's too long is kept,
  nor listed before it.

Among equally important strokes, those that are too long are dropped first, and then shorter
figures, going by their rough lengths. Copies of one figure go in the file's order, wherever they
lie and however they're turned. The order by length and of copies is only tested.

### What's left out or refused

Text, images, clones, black strokes, strokes of no width and shapes with only a fill are left out
and listed. So are markers, such as arrowheads, whether or not they'd have shown, though their line
is traced.

Style sheets, clip paths, masks, dashes, gradient strokes, geometry or transforms in a `style`,
animation inside a file and XML entities that a file declares itself are refused, since ignoring
them could put light where you drew none. So is an outermost `svg` that has a `transform`, or that
stretches or crops its `viewBox`. But dashes that are all zeros are a solid line, `transform="none"`
is no transform, and text with `rotate` is listed like any text.

A shape or group with `systemLanguage` or `requiredExtensions` is refused if it would be traced,
since the file can't tell whether it shows. A `switch` is left out and listed, with all that it has.

A `display`, `visibility` or `stroke-width` that uses `var()`, `calc()` or any other function is
refused too, wherever it could decide whether a shape is traced.

### Zones

A name is ASCII letters, digits, `-` and `_`. Corners are whole numbers from -32768 to 32767, as in
the saved points, so y is up. Two are a rectangle's opposite corners, and three or more go round a
convex polygon, either way. A zone includes its edge. Zones may overlap, so make an L out of two.

Blank lines, and those that begin with `#`, are skipped. Any other line, a repeated name, a zone
that has no area or isn't convex, a file with no zones and a second `--zones` are refused.
A line, even a comment, ends at a line feed, a carriage return or the two together, and at a
vertical tab, a form feed, U+0085, U+2028 or U+2029.

- No lit move touches a zone. Ends aren't joined across one, and a curve that skirts one keeps the
  detail that it needs to stay out. The dark beam may cross a zone, or rest in it.
- Strokes are cut before the frame is fitted, whatever their importance, and each piece that's left
  is a stroke. Nothing is cut that's more than 8 units from every zone.
- The list says "removed" if nothing of a shape is left. It names each zone that the shape touches,
  and may name one that it misses by 8 units or less.
- The preview shades each zone in every frame, with a dashed edge and its name.
- **A flip doesn't move the zones,** so measure them with the projector mounted as it will be on the
  night. It's the flipped picture that's kept out of them. Where a zone is in the way of only one
  of the two pictures, flipping can change the points and the sacrifices, so read the list again.

## Limits

### In reading a drawing

- What's off the page isn't listed, so a wrong `viewBox` can black out a frame without a word.
- Fills hide nothing, so a line under a black cover is lit. Filters are ignored.
- Scripts in attributes, such as `onload`, are ignored.
- `none` in a `style` doesn't cancel a `transform` or `d` attribute.
- An invalid declaration, such as `display:undefined`, can light a shape that an earlier value hid.
- What's set to show inside a hidden `text`, `svg`, `switch` or `use` is neither traced nor listed.
- An arc that ends where it starts can be lit as a whole circle, if relative moves led up to it.
- A file that isn't UTF-8 is refused, with exit code 2.
- Numbers count to about 15 digits, so a drawing is refused, with exit code 1, where that's too few
  to place a curve. An arc of any radius is traced within the tolerance, apart from these:
  - A shape that reaches more than 10^13 units, or 150 million pages, from the middle of the page,
    and an arc, circle or ellipse that transforms or the `viewBox` bring in from that far.
  - An arc in a path whose ends don't fix its place to half a unit. That takes nearly a half turn at
    a radius above 100 pages, or an ellipse that's millions of times as long as it's wide. But ends
    that are a diameter apart, to 15 digits, make an exact half turn, which is traced.

### In tracing and dropping

- A corner is a turn of at least `--corner-angle` in the beam's path. One that coarsening has made
  gentler than that isn't repeated.
- A rounded or beveled corner is judged by the turns that the beam makes there, however small it is.
  On a page 100 wide, a square with `rx="0.1"` may get repeats where one with `rx="0.05"` gets none.
- The last gap in a ring of strokes stays dark, even if it's within `--join-gap`.
- Ripples are smoothed by chords between the line's own vertices, which stray by no more than
  `--max-tolerance` or a tenth of their length. Where a chord from crest to crest would stray more,
  it needs vertices near the ripples' middle, and the search for those may miss some. So ripples
  that are near either limit may be left in places. Hatching isn't smoothed.
- Only a frame's 20 highest importances are sure to lose nothing to lesser strokes, or to equals
  that are too long. Below those, and otherwise among equals, fewer drops may sometimes have fitted
  too, since dropping a stroke can cost points by adding a jump.
- Lengths are rough. Among equals that fit alone, a figure goes before one that's 2.2 times as long,
  give or take 2 units, but those that are nearer in length may go in the file's order.
- Copies count as copies only while they're whole and joined alike. That ends if the page's edge or
  a zone cuts one, if one is too long or touches another figure, or if rounding joins a gap of
  almost exactly `--join-gap` in just one of them. Where an editor has rounded their points, they
  have to be within 1% in length, and even so, ten or more figures of nearly that length can part
  them.

### In running

- The exit code is 101 if the list can't be written, though the show is saved.
- A scribble of 100,000 vertices among 20 importances, at the largest budget, can take over 20
  seconds.
