# Notes

## Open questions
- SPEC.md names no formats. We read one SVG file for each frame, and write ILDA, which laser software reads.
- SPEC.md doesn't say what makes a stroke minor. The designer numbers strokes with `data-importance`, and among equals the shortest figure goes first.
- Is "a fixed number of points per frame" exact, or a ceiling? We fill each frame to its budget with dark points, so that all frames last as long. `--no-padding` makes it a ceiling.
- If the most important stroke can't fit even alone, rule 4 empties the frame, though lesser strokes would have fitted. We follow the rule, and say so in the list of sacrifices.

## Rules that must always hold
1. No frame has more points than its budget.
2. The beam is always dark between unconnected strokes.
3. Consecutive points are never farther apart than the projector's limit, even from one frame to the next, or when a frame repeats.
4. A stroke is dropped only after every less important stroke in its frame has gone.
5. A frame that fits loses nothing, and curves are coarsened before any stroke is dropped.
6. Every stroke is either drawn or in the list of sacrifices.
