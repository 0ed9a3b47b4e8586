# Reviews

## 2027-01-08, of 5807d9e

I found no fault in the budget, the step limit, the order of dropping, zones or flips, and no panic.
The bugs below are all on uncommon input, and each gives a wrong picture without a word.

### What I tried
- 12,000 random drawings with every path command, transforms, the page's edge, zones and flips,
  checked against a separate model for missing or stray light, the limits and repeats at corners.
- Odd CSS, XML, colors, arcs, zone files and options, and markup inside comments, ids and file names.
- A frame cut short, frames and zones from pipes, and `--out` as a link to a frame.
- 65,535 frames, 200,000 strokes, 500,000 vertices, 1,000 zones, and a `--join-gap` of 65535 beside
  zones. None took more than 7 seconds.

I had no SVG viewer, so the right answers below come from the SVG and CSS standards, and I only read
the preview's markup.

### Bugs, worst first
Put each input in `<svg viewBox="0 0 100 100" stroke="red" fill="none">`, and run it with
`--budget 2000 --max-step 1500 -o out.csv`. Places are the page's. Every run exits with 0, and says
"1 frame, 0 with sacrifices".

**1. An arc that's nearly straight is lit far from where it's drawn.**

    <path d="M20 30 A3e17 3e17 0 0 1 80 70"/>

- Right: a straight line from 20,30 to 80,70, as a radius of `1e12` gives. A script that draws an
  arc through three points writes such a radius when they're in line. For points on this page,
  ordinary floating point gave me radii from 2e16 up, and typically 2e17.
- Seen: a curve from 16.7,16.7 to 83.3,50, which is up to 12,107 units off the line, where the
  tolerance is 16. It's 405 units off at `2e16`, and 4,036 at `1e17`. At `1e19`, all that's lit is a
  short line in the middle of the page.

**2. `none` in a `style` doesn't cancel a transform or a path.**

    <path d="M10 10h20" transform="translate(50 50)" style="transform:none"/>

- Right: the line from 10,10 to 30,10, since a `style` outranks an attribute. Or else a refusal,
  which README.md promises for geometry or transforms in a `style`.
- Seen: it's lit from 60,60 to 80,60. Likewise `<path d="M10 10h20" style="d:none"/>` is lit, though
  it draws nothing.

**3. A declaration that CSS passes over brings back a hidden shape.**

    <path d="M10 10h20" display="none" style="display:"/>
    <path d="M10 10h20" style="display:none;display:undefined"/>
    <path d="M10 10h20" visibility="hidden" style="visibility:undefined"/>
    <path d="M10 10h20" stroke-width="0" style="stroke-width:NaN"/>

- Right: no light from any of them, or a refusal. An invalid declaration, such as a template leaves
  for a missing value, is ignored, so the earlier value holds. NOTES.md says that what's hidden
  isn't a stroke.
- Seen: each is lit in full red.

**4. An arc that ends where it starts can be lit as a whole circle.**

    <path d="M50.1 50 l.2 0 A20 20 0 1 0 50.3 50"/>

- Right: only the line from 50.1,50 to 50.3,50, since SVG omits an arc whose ends are the same.
  That's what the same path gives when it's written with `L50.3 50`.
- Seen: a circle 40 wide is lit as well.

**5. What shows inside hidden text, or a hidden `svg`, `switch` or `use`, is lost and not listed.**

    <text visibility="hidden"><tspan visibility="visible">Hi</tspan></text>
    <g visibility="hidden"><svg><path d="M10 10h20" visibility="visible"/></svg></g>
    <g visibility="hidden"><switch><path d="M10 10h20" visibility="visible"/></switch></g>
    <defs><path id="p" d="M10 10h20" visibility="visible"/></defs><use href="#p" visibility="hidden"/>

- Right: each shows, so it's "left out", as README.md and NOTES.md say of all four elements.
- Seen: each gives a dark frame, and nothing is listed.

**6. The last gap in a ring of strokes stays dark.** Add `--join-gap 1000`.

    <path d="M21 20H79"/><path d="M80 21V79"/><path d="M79 80H21"/><path d="M20 79V21"/>

- Right: all four gaps are lit. Each is 927 units, with just two ends near it, and NOTES.md says that
  the beam stays lit across a gap within `--join-gap`.
- Seen: three are lit, and the one from 79,20 to 80,21 is dark. At the default gap it's too small to
  see.

### For the owner to decide
These are gaps that README.md or NOTES.md names, or choices that an owner could have wanted.
- **A flip with `--zones` can change the show,** which is NOTES.md's open question. With the zone
  `cam 12000,-500 14000,500`, `<path d="M60 50h30"/>` is cut, but with `--flip-x` it's whole. That
  seems the safe choice. Adding the zone's mirror image, as NOTES.md suggests, makes the points agree,
  but the two lists then name different zones.
- **What's off the page goes without a word.** A frame of just `<path d="M200 200h5"/>` is dark, with
  "0 with sacrifices". So a wrong `viewBox` can black out a frame unnoticed. Only NOTES.md says so.
- **A zone file can lose a zone unnoticed.** A comment that ends in a lone carriage return, among
  lines that end in line feeds, swallows the zone after it. And a file that's cut short in its last
  number is accepted, with that corner moved.
- **A script can get past the refusal of animation.** A shape with `onload="this.remove()"` is lit,
  and so is a drawing with XHTML's `script`. So is a `path` inside `<g xmlns="urn:editor">`, which
  isn't SVG, and wouldn't show.
- **One important stroke that's too long still blacks out its frame.** At `--budget 500 --max-step
  600`, a border of importance 1 takes with it a circle of importance 0 that would have fitted. The
  list says so, and an earlier ticket settled it.
- **A line under a black cover is lit,** which that ticket settled too.

I tried the limit of 20 importances, and the chance that fewer drops would have fitted, on grids and
a cube. I couldn't make either cost a stroke.

## 2027-01-08, second look, of 8f424f9

I looked where the review above didn't, and found four more bugs. The first two are on ordinary
drawings. The program hasn't changed, so the six above still stand. I saw no panic and no lost file.

### What I tried
- Animations, to see whether a frame's sacrifices hold steady as its shapes move and turn.
- The same curve drawn with few vertices and with many, fine ripples, and very large circles.
- Repeats against the drawing's own corners, on 5,000 chains of curves with mixed colors and ends
  that nearly meet. Of the corners of 80 degrees or more, just one had no repeat within 45 units. It
  was on a very dense polyline, and I didn't follow it up.
- Dark travel on 150 grids of dots that were already in a good order. It grew by 0.3% at most.
- Saving: a run that's killed, a file size limit, two runs with one `--out`, a bad frame after 200
  good ones, and links. The file always held one whole show.
- Odd ways to write options, zone files from Windows, newer CSS colors, and CSS variables.
- The time for scribbles, coils, 100,000 dots, walls made of several zones, and round zones.

I had no SVG viewer either, so nobody has yet looked at the preview in a review.

### Bugs, worst first
Unless it says otherwise, put each input in `<svg viewBox="0 0 100 100" stroke="red" fill="none">`,
and run it with `--budget 600 --max-step 1500 -o out.csv`. Every run exits with 0.

**1. A finely rippled line is dropped, though coarsening would make it fit with room to spare.**
Write `t.5 0` 159 times in all:

    <path d="M10 50 q.25 .4 .5 0 t.5 0 t.5 0 ... t.5 0"/>

- Right: the line is coarsened and kept, as SPEC.md says that curves are coarsened before strokes are
  dropped. It's never more than 131 units from straight, where `--max-tolerance` is 512, and that's
  far less than a tenth of the chord. A zigzag through the same peaks, which is
  `l.25 .2 .25 -.2 .25 -.2 .25 .2` 80 times, is coarsened to 81 points.
- Seen: "dropped path", and "nothing is left, so the frame is dark". `--max-tolerance 65535` gives
  the same, though `--tolerance 140` fits it in 205 points.
- More detail in the file is enough to cause it. Take `y = 50 + 0.2 sin(2πx)`, for x from 10 to 90,
  as a polyline, at `--budget 200`. With 20 vertices to a wave it's coarsened to 125 points, and with
  100 the frame is dark.
- README.md warns that another way might take fewer points. I count this anyway, since the whole
  picture is lost where a seventh of the budget would do.

**2. Equal shapes flicker in turn.** Use `viewBox="0 0 1920 1080"` and `--budget 50`, and make three
frames, in which `b` has an `x` of 1001, 1002 and 1003:

    <rect id="a" x="800" y="500" width="60" height="60"/>
    <rect id="b" x="1001" y="500" width="60" height="60"/>

- Right: `a` is dropped in all three. NOTES.md says that the earlier in the file goes first, "so that
  like figures don't flicker in turn".
- Seen: it drops `a`, then `b`, then `a`. So for one frame `b` goes out and `a` flashes on. That
  happens again at 1017, and squares of 61 don't do it.
- Other round sizes do: 50 on a page of 800, 40 on 640, and 120 on 1920. So do four squares of 64
  that spin together on a page of 1024.

**3. A CSS variable or `calc()` can light a hidden shape, or lose one that shows.**

    <g style="--show:none"><path d="M10 10h20" style="display:var(--show)"/></g>
    <g style="--w:0"><path d="M10 10h20" style="stroke-width:var(--w)"/></g>
    <path d="M10 10h20" style="stroke-width:calc(2px - 2px)"/>
    <g visibility="hidden" style="--v:visible"><path d="M10 10h20" style="visibility:var(--v)"/></g>

- Right: no light from the first three, and the line from the last. Or else a refusal, as
  `stroke:var(--c)` gets. These are valid CSS, so they aren't the earlier review's bug 3.
- Seen: the first three are lit in full red, and the last is dark. Each has "0 with sacrifices".

**4. The rim of a very large circle is lit off its line,** as in a deep zoom.

    <circle cx="-8950" cy="40050" r="41000"/>
    <circle cx="-89950" cy="400050" r="410000"/>

- Right: each is lit within 16 units of its rim, by rule 13. Both rims go exactly through the middle
  of the page, since 9, 40 and 41 make a right triangle.
- Seen: the first is 97 units off, and the second 967, with "0 with sacrifices". The error grows with
  the radius, and is 28 units at a radius of 10,000. That's far below the radii in the earlier
  review's bug 1.

### For the owner to decide
- **A smooth joint gets a bright spot if its ends miss by one unit.** `<path d="M10 50H50"/>` and
  `<path d="M50 50.001Q70 50 90 60"/>` get three repeats at 0,0 and three at 0,-1. With `M50 50` they
  get none. An export that rounds its numbers can do that at any joint. README.md allows it, since
  the beam does turn there.
- **Strokes are joined where the page's edge cuts them.** At `--join-gap 1000`,
  `<path d="M10 10L90 -10"/><path d="M91 10L11 -10"/>` get a lit line of 653 units along the top of
  the page, though the ends that were drawn are far apart. At the default gap it's too small to see.
- **Round zones can make a very large frame slow.** 20,000 random circles of 20 importances, at
  `--budget 65535`, took 13 seconds with no zones, and 23 with a dozen separate zones of 90 corners.
  A like drawing took 106 with a dozen overlapping zones of 180 corners, each nearly as wide as the
  field. The ticket for zones asked for seconds, but I doubt that a venue looks like that.
- **If the list can't be written, as to a full disk, the exit code is 101,** though the show is
  saved. README.md gives only 0, 1 and 2.
