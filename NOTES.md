# Notes

## Rules that must always hold
1. No frame has more points than its budget.
2. The beam is always dark between unconnected strokes.
3. Consecutive points are never farther apart than the projector's limit, even from one frame to the next, or when a frame repeats.
4. A stroke is dropped only after every less important stroke in its frame has gone.
5. A frame that fits loses nothing, and curves are coarsened and ripples smoothed before any stroke is dropped.
6. Every stroke is either traced within the frame's tolerance, however large its radius, or in the list of sacrifices. A zone takes nothing that's more than 8 units from it.
7. A frame that drops strokes has exactly the points that the drawing gives with those strokes deleted. With all of them deleted but the last one listed, the drawing still doesn't fit.
8. If the strokes of some importance and above fit by themselves, adding less important strokes never gets one of them dropped. This holds for a frame's 20 highest importances.
9. A frame that has strokes goes dark only if each of its most important strokes is too long, which means that a drawing of that stroke alone doesn't fit, even when coarsened.
10. A stroke that fits alone is never dropped while an equally important one that's too long is kept, nor listed before it.
11. No lit move ever touches any zone in the zone file, whatever the settings, or else the file is refused.
12. A flipped picture is the drawing's mirror image, at the same size and in the same colors. Only the signs of its points change, and nothing in its list of sacrifices, unless a zone is in the way of one picture and not of the other.

Zones cut strokes before a frame is fitted, so the rules about strokes and mirror images are about the pieces that are left. A flip never moves a zone, and keeping out of zones outranks changing only the signs, so rules 6 and 11 are about the picture as it's saved.

## Other rules

### Reading a drawing
- The page is the `viewBox`, even if `width` and `height` leave room beside it. It counts as stretched or cropped if `preserveAspectRatio` asks for that, and those two are fixed lengths whose shape is more than 1% off.
- Each subpath is a stroke of its own, and a closed one that loses one stretch to the page's edge or a zone stays one stroke. Where a shape has several, the list calls one "part 2 of" the shape, counting only the pieces that are left.
- What's hidden isn't a stroke and isn't listed, like what's off the page. A shape is hidden too if a transform flattens it, as `scale(0)` and `scale(1 0)` do. But text, and a shape whose stroke is missing, black, transparent or of no width, is listed even off the page.
- A line of no length is a dot if it has a round or square cap, and is otherwise left out. A dot is never joined.
- Opacity dims a color. A stroke's width is ignored if it's above 0.
- Markers are listed once for each `path`, `line`, `polyline` or `polygon` that isn't hidden, even if it's unlit or off the page, and before anything else about that shape. An attribute named `marker` counts as the shorthand, and the three others outrank it.
- A nested `svg` and a `foreignObject` are left out and listed, as text is.
- `systemLanguage` and `requiredExtensions` are refused, whatever their values, just where the element or something inside it gives a stroke, even one that a zone removes. That includes the outermost `svg`.
- A function in `display`, `visibility` or `stroke-width` is taken to show its shapes. If one of them then gives a stroke, even one that a zone removes, the refusal names the line that has the function. Text and unlit shapes are just listed, and a function that a valid plain value overrides is harmless.
- The list names a shape by its `id` and line. One with no `id` also gets the column of its `<`, unless only blanks come before it on its line. A column counts Unicode characters, so a tab is one, and a byte-order mark isn't counted. A refusal gives only the line.

### Joining and tracing
- Strokes are connected if their ends are within `--join-gap`, whatever their colors, and the beam stays lit across that gap. But they aren't if the gap comes within a unit of a zone, and the next nearest end is tried. Strokes that only cross, or meet in a T, aren't joined.
- If an edge no longer than `--join-gap` lies between two longer ones, the turn across it can count as a corner too.
- A point's color is the beam's on the way to it. Each jump has a dark point at both of its ends.
- A show has at most 65,535 frames, and a frame 65,535 points, which are ILDA's limits.

### Coarsening
- The whole frame has one tolerance. After strokes are dropped, it starts again from the finest.
- Beyond `--tolerance`, a curve is never cut by more than a tenth of the chord, so a circle keeps about eight sides.
- A stroke that's smaller than the tolerance may merge into its neighbor's line if they have the same color. Otherwise it's lit in its own.
- A ripple is where a line turns from side to side at least three times along a chord, and doesn't slip back by more than a quarter of it. Smoothing ripples is listed as coarsening.

### Dropping
- Touching strokes of equal importance count as one figure, and are dropped from one end of it. Lengths are taken before rounding, and compared by powers of two, and then the earlier in the file goes first, so that like figures don't flicker in turn. Where a power of two would part lengths that are within 1%, the division moves up by as much as a tenth.
- Where strokes branch, each chain that the beam makes of them is a figure. But if another such web has as many strokes, and is within 1% of its length, they're taken for copies, and each is one figure.
- Strokes that are too long are ordered among themselves by the figures that all of their equals make. The rest are ordered by the figures that they make without those.
- A frame that its sacrifices leave with no strokes is listed as dark.

### Zones
- A stroke is cut where it comes within 2 units of a zone, along both axes, and that zone is named. A piece that this leaves with no length goes too, so that it isn't a bright dot. For cutting, a stroke is closed if its ends round to the same point or to neighboring ones.
- A zone is named only for what would have been lit, so a black stroke inside one is just left out.
- A zone may repeat a corner at once, end with its first corner, or have corners along a straight side. One that doubles back, or goes round twice, isn't convex.
- In a zone file, spaces or tabs go between the name and the corners, and none inside a corner. A comment's `#` is the first character of its line. Names that differ in case are different.
- `--out` can't be the zone file.
