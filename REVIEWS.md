# Reviews

## 2027-01-08, of 5807d9e

I found no fault in the budget, the step limit, the order of dropping, zones or flips, and no panic.
The bugs below are all on uncommon input, and each gives a wrong picture without a word.

### What I tried
- 12,000 random drawings with every path command, transforms, the page's edge, zones and flips,
  checked against a separate model for missing or stray light, the limits and repeats at corners.
- Odd CSS, XML, colors, arcs, zone files and options, and markup inside comments, ids and file names.
- A frame cut short, frames and zones from pipes, and `--out` as a link to a frame.
- 65,535 frames, 200,000 strokes, 500,000 vertices, 1,000 zones, and a `--join-gap` of 65535 beside
  zones. None took more than 7 seconds.

I had no SVG viewer, so the right answers below come from the SVG and CSS standards, and I only read
the preview's markup.

### Bugs, worst first
Put each input in `<svg viewBox="0 0 100 100" stroke="red" fill="none">`, and run it with
`--budget 2000 --max-step 1500 -o out.csv`. Places are the page's. Every run exits with 0, and says
"1 frame, 0 with sacrifices".

**1. An arc that's nearly straight is lit far from where it's drawn.**

    <path d="M20 30 A3e17 3e17 0 0 1 80 70"/>

- Right: a straight line from 20,30 to 80,70, as a radius of `1e12` gives. A script that draws an
  arc through three points writes such a radius when they're in line. For points on this page,
  ordinary floating point gave me radii from 2e16 up, and typically 2e17.
- Seen: a curve from 16.7,16.7 to 83.3,50, which is up to 12,107 units off the line, where the
  tolerance is 16. It's 405 units off at `2e16`, and 4,036 at `1e17`. At `1e19`, all that's lit is a
  short line in the middle of the page.

**2. `none` in a `style` doesn't cancel a transform or a path.**

    <path d="M10 10h20" transform="translate(50 50)" style="transform:none"/>

- Right: the line from 10,10 to 30,10, since a `style` outranks an attribute. Or else a refusal,
  which README.md promises for geometry or transforms in a `style`.
- Seen: it's lit from 60,60 to 80,60. Likewise `<path d="M10 10h20" style="d:none"/>` is lit, though
  it draws nothing.

**3. A declaration that CSS passes over brings back a hidden shape.**

    <path d="M10 10h20" display="none" style="display:"/>
    <path d="M10 10h20" style="display:none;display:undefined"/>
    <path d="M10 10h20" visibility="hidden" style="visibility:undefined"/>
    <path d="M10 10h20" stroke-width="0" style="stroke-width:NaN"/>

- Right: no light from any of them, or a refusal. An invalid declaration, such as a template leaves
  for a missing value, is ignored, so the earlier value holds. NOTES.md says that what's hidden
  isn't a stroke.
- Seen: each is lit in full red.

**4. An arc that ends where it starts can be lit as a whole circle.**

    <path d="M50.1 50 l.2 0 A20 20 0 1 0 50.3 50"/>

- Right: only the line from 50.1,50 to 50.3,50, since SVG omits an arc whose ends are the same.
  That's what the same path gives when it's written with `L50.3 50`.
- Seen: a circle 40 wide is lit as well.

**5. What shows inside hidden text, or a hidden `svg`, `switch` or `use`, is lost and not listed.**

    <text visibility="hidden"><tspan visibility="visible">Hi</tspan></text>
    <g visibility="hidden"><svg><path d="M10 10h20" visibility="visible"/></svg></g>
    <g visibility="hidden"><switch><path d="M10 10h20" visibility="visible"/></switch></g>
    <defs><path id="p" d="M10 10h20" visibility="visible"/></defs><use href="#p" visibility="hidden"/>

- Right: each shows, so it's "left out", as README.md and NOTES.md say of all four elements.
- Seen: each gives a dark frame, and nothing is listed.

**6. The last gap in a ring of strokes stays dark.** Add `--join-gap 1000`.

    <path d="M21 20H79"/><path d="M80 21V79"/><path d="M79 80H21"/><path d="M20 79V21"/>

- Right: all four gaps are lit. Each is 927 units, with just two ends near it, and NOTES.md says that
  the beam stays lit across a gap within `--join-gap`.
- Seen: three are lit, and the one from 79,20 to 80,21 is dark. At the default gap it's too small to
  see.

### For the owner to decide
These are gaps that README.md or NOTES.md names, or choices that an owner could have wanted.
- **A flip with `--zones` can change the show,** which is NOTES.md's open question. With the zone
  `cam 12000,-500 14000,500`, `<path d="M60 50h30"/>` is cut, but with `--flip-x` it's whole. That
  seems the safe choice. Adding the zone's mirror image, as NOTES.md suggests, makes the points agree,
  but the two lists then name different zones.
- **What's off the page goes without a word.** A frame of just `<path d="M200 200h5"/>` is dark, with
  "0 with sacrifices". So a wrong `viewBox` can black out a frame unnoticed. Only NOTES.md says so.
- **A zone file can lose a zone unnoticed.** A comment that ends in a lone carriage return, among
  lines that end in line feeds, swallows the zone after it. And a file that's cut short in its last
  number is accepted, with that corner moved.
- **A script can get past the refusal of animation.** A shape with `onload="this.remove()"` is lit,
  and so is a drawing with XHTML's `script`. So is a `path` inside `<g xmlns="urn:editor">`, which
  isn't SVG, and wouldn't show.
- **One important stroke that's too long still blacks out its frame.** At `--budget 500 --max-step
  600`, a border of importance 1 takes with it a circle of importance 0 that would have fitted. The
  list says so, and an earlier ticket settled it.
- **A line under a black cover is lit,** which that ticket settled too.

I tried the limit of 20 importances, and the chance that fewer drops would have fitted, on grids and
a cube. I couldn't make either cost a stroke.
