// These tests run the real main on a simulated machine.
import math { tau }
import server/scenarios {
  CommandResult, check_all_or_nothing, check_concurrent, read_file, read_file_bytes, run_command,
  write_file,
}
import ./command/runs { Row, Show, field, path, refusal_of, roomy, saved_by, show_of, write_frame }
import ./geometry { Position }
import ./venues

const tick = "<svg viewBox='0 0 100 100'><path stroke='red' d='M50 50 h1'/></svg>"

// This has most of what's read, since the thorough tests damage it to look for panics.
const busy = """
  <?xml version="1.0"?><!-- a busy frame -->
  <svg viewBox="-50 -50 100 100" stroke="#0f0">
    <g transform="rotate(30) scale(1.5)" data-importance="2" style="opacity:.5">
      <path d="M0 0 c1 1 2 1 3 0 s1-2 2 0 q1 1 0 2 t-1 1 a3 2 10 1 0-4 0z"/>
      <rect width="4" height="3" rx="1"/><circle r="2%"/>
    </g>
    <polyline id="far" points="40,40 9e1,45 40,48"/>
    <text>hello</text>
  </svg>
  """

const limits = "--budget 120 --max-step 2000"

fn with_tool(scene: fn()) {
  files = [("tick.svg", tick), ("busy.svg", busy), ("bad.svg", "<svg>\n<g>"), ("old.ild", "old")]
  scenarios.run(main, autostart: false, files: files.map(x => (x.0, x.1.bytes)), scene)
}

test "frames are saved at the budget's size, and the sacrifices are listed" with scenarios {
  with_tool(() => {
    expect run_command("tick.svg busy.svg {limits} -o show.ild") == CommandResult {
      stdout: """
        frame 2 (busy.svg): left out text on line 8: it has to be converted to paths
        frame 2 (busy.svg): dropped part 1 of polyline #far on line 7, of importance 0
        frame 2 (busy.svg): dropped part 2 of polyline #far on line 7, of importance 0
        frame 2 (busy.svg): coarsened curves by up to 32 units
        2 frames, 1 with sacrifices

        """,
    }

    expect read_file_bytes("show.ild")?.size == 2 * (32 + 120 * 8) + 32
  })
}

test "without padding, a frame has only the points that it needs" with scenarios {
  with_tool(() => {
    expect run_command("tick.svg {limits} --no-padding -o show.ild").exit_code == 0
    expect read_file_bytes("show.ild")?.size == 32 + 12 * 8 + 32
  })
}

test "a CSV file has a row for each point" with scenarios {
  with_tool(() => {
    quick = "--budget 7 --max-step 700 --corner-dwell 0 --jump-dwell 0"
    expect run_command("tick.svg {quick} -o show.csv").exit_code == 0
    expect read_file("show.csv") == """
      frame,x,y,lit,red,green,blue
      1,0,0,0,0,0,0
      1,0,0,0,0,0,0
      1,0,0,1,255,0,0
      1,655,0,1,255,0,0
      1,655,0,0,0,0,0
      1,0,0,0,0,0,0
      1,0,0,0,0,0,0

      """
  })
}

test "a preview shows each frame with its sacrifices" with scenarios {
  with_tool(() => {
    expect run_command("tick.svg busy.svg {limits} -o show.html").exit_code == 0
    page = read_file("show.html") else panic("it was saved")
    expect page.count("<svg") == 2 and page.contains("M0,0 0,0 655,0 655,0")
    expect page.contains("frame 1 (tick.svg): 5 lit and 115 dark<ul></ul>")
    expect page.contains("<li>dropped part 1 of polyline #far")
  })
}

test "a frame that can't be read leaves the old show alone" with scenarios {
  with_tool(() => {
    expect run_command("tick.svg bad.svg {limits} -o old.ild")
      == CommandResult { exit_code: 1, stderr: "laserize: bad.svg:2: expected </g>\n" }
    expect run_command("tick.svg lost.svg {limits} -o old.ild")
      == CommandResult { exit_code: 2, stderr: "laserize: \"lost.svg\": no such file or folder\n" }
    expect read_file("old.ild") == "old"
  })
}

test "a wrong command line is refused" with scenarios {
  with_tool(() => {
    for (arguments, complaint) in [
      ("{limits} -o a.ild", "FRAME"),
      ("tick.svg --budget 9 -o a.ild", "--max-step"),
      ("tick.svg --budget 65536 --max-step 9 -o a.ild", "--budget"),
      ("tick.svg {limits} --tolerance 600 -o a.ild", "--tolerance is above --max-tolerance"),
      ("{limits} -o tick.svg busy.svg", "--out has to end in .ild, .csv or .html"),
      ("old.ild {limits} -o old.ild", "--out is one of the frames"),
    ] {
      result = run_command(arguments)
      expect result.exit_code == 2 and result.stderr.lines()[0].contains(complaint)
    }
  })
}

test "whatever fails, the show is the old one or the new one" with scenarios {
  with_tool(() => check_all_or_nothing("tick.svg {limits} -o old.ild"))
}

test "two runs that save the same show don't mix their frames" with scenarios {
  with_tool(() => check_concurrent("tick.svg {limits} -o old.ild", "busy.svg {limits} -o old.ild"))
}

const spark = "<path id='spark' d='M5 5h5'/>"

const cube_edges = "M30 40h30 M60 40v30 M60 70h-30 M30 70v-30 M40 30h30 M70 30v30 M70 60h-30 "
  + "M40 60v-30 M30 40l10-10 M60 40l10-10 M60 70l10-10 M30 70l10-10"

// Each side of each cell is a stroke, and the level ones come first.
fn grid_edges(cells: Int) -> Text {
  var level = "", upright = ""
  for line in 0..=cells {
    for cell in 0..cells {
      level.add("M{30 + 10 * cell} {30 + 10 * line}h10 ")
      upright.add("M{30 + 10 * line} {30 + 10 * cell}v10 ")
    }
  }

  level + upright
}

test "a wireframe that fits loses no edge to a spark" with scenarios {
  with_tool(() => {
    for (edges, budget) in [(cube_edges, 230), (grid_edges(2), 110), (grid_edges(4), 340)] {
      wireframe = path("wireframe", 1, edges)
      options = "--budget {budget} --max-step 1500"
      alone = show_of([wireframe], options, format: "ild")
      expect alone.list == "1 frame, 0 with sacrifices\n"

      show = show_of([wireframe, spark], options, format: "ild")
      expect show.list == """
        frame 1 (a.svg): dropped path #spark on line 3, of importance 0
        1 frame, 1 with sacrifices

        """
      expect show.bytes == alone.bytes
    }
  })
}

test "a cube loses no edge to a spark that's as important" with scenarios {
  with_tool(() => {
    expect show_of([spark, path("cube", 0, cube_edges)], "--budget 229 --max-step 1500").list == """
      frame 1 (a.svg): dropped path #spark on line 2, of importance 0
      1 frame, 1 with sacrifices

      """
  })
}

test "a cube loses no edge when two lower importances have to go" with scenarios {
  with_tool(() => {
    stage = [path("horizon", 1, "M5 90h90"), path("cube", 2, cube_edges), spark]
    expect show_of(stage, "--budget 240 --max-step 1500").list == """
      frame 1 (a.svg): dropped path #spark on line 4, of importance 0
      frame 1 (a.svg): dropped path #horizon on line 2, of importance 1
      1 frame, 1 with sacrifices

      """
  })
}

test "only the frame with the spark has a sacrifice" with scenarios {
  with_tool(() => {
    floor = path("floor", 1, grid_edges(4))
    write_frame("1.svg", [floor])
    write_frame("2.svg", [floor, spark])
    expect run_command("1.svg 2.svg --budget 340 --max-step 1500 -o show.ild") == CommandResult {
      stdout: """
        frame 2 (2.svg): dropped path #spark on line 3, of importance 0
        2 frames, 1 with sacrifices

        """,
    }
  })
}

const border = "<rect id='border' x='1' y='1' width='98' height='98'/>"
const logo = "<circle id='logo' cx='50' cy='50' r='10'/>"
const near_spark = "<path id='spark' d='M30 30h5'/>"

fn major(shape: Str) -> Text { "<g data-importance='1'>{shape}</g>" }

test "a border that can't fit doesn't take its equals with it" with scenarios {
  with_tool(() => {
    options = "--budget 500 --max-step 600"
    show = show_of([border, logo, near_spark], options, format: "ild")
    expect show.list == """
      frame 1 (a.svg): dropped rect #border on line 2, of importance 0
      1 frame, 1 with sacrifices

      """
    expect show.bytes == show_of([logo, near_spark], options, format: "ild").bytes
  })
}

test "strokes that are too long go after lesser ones, and the shorter first" with scenarios {
  with_tool(() => {
    wave = path("wave", 1, "M5 50l10-45 10 90 10-90 10 90 10-90 10 90 10-90 10 90 10-45")
    shapes = [wave, major(border), major(logo), near_spark]
    expect show_of(shapes, "--budget 500 --max-step 600").list == """
      frame 1 (a.svg): dropped path #spark on line 5, of importance 0
      frame 1 (a.svg): dropped rect #border on line 3, of importance 1
      frame 1 (a.svg): dropped path #wave on line 2, of importance 1
      1 frame, 1 with sacrifices

      """
  })
}

test "once the border has gone, the rest go shortest first" with scenarios {
  with_tool(() => {
    box = "<rect id='box' x='20' y='20' width='60' height='60'/>"
    expect show_of([near_spark, box, border], "--budget 380 --max-step 600").list == """
      frame 1 (a.svg): dropped rect #border on line 4, of importance 0
      frame 1 (a.svg): dropped path #spark on line 2, of importance 0
      1 frame, 1 with sacrifices

      """
  })
}

test "a long stroke that fits, or is more important, still outlasts the rest" with scenarios {
  with_tool(() => {
    write_frame("1.svg", ["<rect x='12' y='12' width='76' height='76'/>", logo, near_spark])
    write_frame("2.svg", [major(border), logo])
    expect run_command("1.svg 2.svg --budget 500 --max-step 600 -o show.ild") == CommandResult {
      stdout: """
        frame 1 (1.svg): dropped path #spark on line 4, of importance 0
        frame 1 (1.svg): dropped circle #logo on line 3, of importance 0
        frame 2 (2.svg): dropped circle #logo on line 3, of importance 0
        frame 2 (2.svg): dropped rect #border on line 2, of importance 1
        frame 2 (2.svg): nothing is left, so the frame is dark
        2 frames, 2 with sacrifices

        """,
    }
  })
}

test "arrowheads are listed once for each shape, and its line is still traced" with scenarios {
  with_tool(() => {
    shapes: List<Text> = [
      "<defs><marker id='tip' orient='auto'><path d='M-5 -3L0 0L-5 3'/></marker></defs>",
      "<path id='arrow' d='M40 40h20' marker-start='url(#tip)' marker-end='url(#tip)'/>",
      "<text id='title'>GO</text>",
      "<g style='marker-end:url(#tip)'>",
      "<line id='pointer' x1='40' y1='50' x2='60' y2='50'/>",
      "<path id='plain' d='M40 60h20' style='marker:none'/>",
      "<path id='unseen' d='M40 70h20' display='none'/>",
      "</g>",
    ]

    options = "--budget 500 --max-step 600"
    show = show_of(shapes, options, format: "ild")
    expect show.list == """
      frame 1 (a.svg): left out the markers of path #arrow on line 3: they have to be converted to paths
      frame 1 (a.svg): left out text #title on line 4: it has to be converted to paths
      frame 1 (a.svg): left out the markers of line #pointer on line 6: they have to be converted to paths
      1 frame, 1 with sacrifices

      """
    expect show.bytes
      == show_of(["<path d='M40 40h20 M40 50h20 M40 60h20'/>"], options, format: "ild").bytes
  })
}

test "a shape with no id that doesn't start its line is listed with its column" with scenarios {
  with_tool(() => {
    write_file(
      "a.svg",
      """
        <svg viewBox="0 0 100 100" stroke="red" fill="none"><title>Café</title><path d="M30 30h5"/><path id="spark" d="M30 35h5"/>
          <path d="M30 40h5"/><text>GO</text>
        {major(logo)}</svg>
        """,
    )

    expect run_command("a.svg --budget 117 --max-step 600 -o show.ild") == CommandResult {
      stdout: """
        frame 1 (a.svg): left out text on line 2, column 23: it has to be converted to paths
        frame 1 (a.svg): dropped path on line 1, column 72, of importance 0
        frame 1 (a.svg): dropped path #spark on line 1, of importance 0
        frame 1 (a.svg): dropped path on line 2, of importance 0
        1 frame, 1 with sacrifices

        """,
    }
  })
}

test "a group that's only shown in one language is refused" with scenarios {
  with_tool(() => {
    write_frame("a.svg", ["<g systemLanguage='fr'><path d='M40 50h20'/></g>"])
    expect run_command("a.svg --budget 500 --max-step 600 -o old.ild") == CommandResult {
      exit_code: 1,
      stderr: "laserize: a.svg:2: <g>: systemLanguage isn't supported, since the viewer decides whether it shows\n",
    }

    expect read_file("old.ild") == "old"
  })
}

test "zero dashes, no transform and turned letters don't stop the show" with scenarios {
  with_tool(() => {
    shapes: List<Text> = [
      "<path id='solid' d='M40 40h20' stroke-dasharray='0'/>",
      "<path id='still' d='M40 50h20' transform='none'/>",
      "<text id='title' rotate='5'>GO</text>",
    ]

    options = "--budget 500 --max-step 600"
    show = show_of(shapes, options, format: "ild")
    expect show.list == """
      frame 1 (a.svg): left out text #title on line 4: it has to be converted to paths
      1 frame, 1 with sacrifices

      """
    expect show.bytes == show_of(["<path d='M40 40h20 M40 50h20'/>"], options, format: "ild").bytes
  })
}

// Returns x for each point from the first lit one to the last, with a dark one's in parentheses.
fn traced_across(edges: Str, options: Str) -> Text {
  rows = show_of([path("line", 0, edges)], "--budget 99 --max-step 9000 {options}", field).rows()
  first = rows.find_where(row => row.is_lit) else panic("it fits")
  last = rows.find_last_where(row => row.is_lit) else panic("it fits")
  rows[first..last + 1].map(row => if row.is_lit { "{row.at.x}" } else { "({row.at.x})" }).join(" ")
}

test "each setting on the command line reaches the points" with scenarios {
  with_tool(() => {
    dashes = "M0 0h100 M130 0h100"
    expect traced_across(dashes, "--join-gap 30 --corner-dwell 0") == "0 230"
    expect traced_across(dashes, "--join-gap 29 --corner-dwell 1 --jump-dwell 2")
      == "0 100 100 (100) (130) (130) (130) 130 230 230"

    roof = "M0 0 l100 100 h100"
    expect traced_across(roof, "--corner-angle 45 --corner-dwell 1") == "0 100 100 200 200"
    expect traced_across(roof, "--corner-angle 46 --corner-dwell 1") == "0 100 200 200"

    bump = "M0 0 l500 20 l500 -20"
    expect traced_across(bump, "--tolerance 19 --corner-dwell 0") == "0 500 1000"
    expect traced_across(bump, "--tolerance 20 --corner-dwell 0") == "0 1000"
  })
}

const town_hall = """
  # Town hall
  crowd -32768,-32768 32767,-12000
  balcony 12000,9000 32767,15000 32767,22000 12000,14000
  """

// Returns the show of shapes on the field, once it's checked that no lit move touches a zone.
fn kept_out(venue: Str, options: Str, shapes: [Text]) -> Show {
  write_file("venue.txt", venue)
  show = show_of(shapes, "{options} --zones venue.txt", field)
  var from = geometry.home
  for Row { at, is_lit, .. } in show.rows() {
    expect not is_lit or zone_file.parse(venue).all(zone => venues.distance(zone, from, at) > 0.0)
    from = at
  }

  show
}

test "shapes that zones cut or remove are listed, however important they are" with scenarios {
  with_tool(() => {
    shapes = [
      "<circle id='sun' cx='10000' cy='0' r='14000'/>",
      path("spark", 5, "M-20000 20000h3000"),
      path("star", 0, "M-20000 -20000h3000"),
      "<text id='title'>Hello</text>",
    ]

    expect kept_out(town_hall, "--budget 1000 --max-step 1500", shapes).list == """
      frame 1 (a.svg): left out text #title on line 5: it has to be converted to paths
      frame 1 (a.svg): cut circle #sun on line 2, to keep out of crowd, balcony
      frame 1 (a.svg): removed path #spark on line 3, to keep out of crowd
      1 frame, 1 with sacrifices

      """
  })
}

test "zones have y upward, include their edges, and may overlap" with scenarios {
  with_tool(() => {
    venue = """
      desk -18000,-8000 -22000,-13000

      balcony 12000,14000 32767,22000 32767,15000 12000,9000
      crowd 32767,-32768 -32768,-12000
      """
    shapes = [
      path("under-the-slope", 0, "M25000 -10000h5000"),
      path("just-above", 0, "M-9000 11980h5000"),
      path("on-the-edge", 0, "M0 12000h5000"),
      path("rail", 0, "M13000 -11000h1000"),
      path("rail-upside-down", 0, "M13000 11000h1000"),
      path("covered-twice", 0, "M-20000 14000v-5000"),
      path("pair", 0, "M0 20000h900 M0 0h900"),
    ]

    expect kept_out(venue, "--budget 1000 --max-step 1500", shapes).list == """
      frame 1 (a.svg): removed path #on-the-edge on line 4, to keep out of crowd
      frame 1 (a.svg): removed path #rail on line 5, to keep out of balcony
      frame 1 (a.svg): removed path #covered-twice on line 7, to keep out of desk, crowd
      frame 1 (a.svg): cut path #pair on line 8, to keep out of crowd
      1 frame, 1 with sacrifices

      """
  })
}

test "what's cut away costs no points" with scenarios {
  with_tool(() => {
    shapes = [path("beam", 1, "M0 0V30000H20000"), path("spark", 0, "M-3000 -2000h2000")]
    venue = "crowd -32768,-32768 32767,-5000"
    expect kept_out(venue, "--budget 60 --max-step 1000", shapes).list == """
      frame 1 (a.svg): cut path #beam on line 2, to keep out of crowd
      1 frame, 1 with sacrifices

      """
  })
}

test "pieces are dropped as strokes, and a closed shape that's cut once is one" with scenarios {
  with_tool(() => {
    wire = path("wire", 0, "M-6000 -3000H20000")
    box = "<rect id='box' x='-12000' y='-4000' width='24000' height='16000'/>"
    write_frame("b.svg", [box], field)
    expect kept_out("pole -1000,1000 1000,32767", "b.svg --budget 62 --max-step 1000", [wire]).list
      == """
        frame 1 (a.svg): cut path #wire on line 2, to keep out of pole
        frame 1 (a.svg): dropped part 1 of path #wire on line 2, of importance 0
        frame 2 (b.svg): cut rect #box on line 2, to keep out of pole
        frame 2 (b.svg): dropped rect #box on line 2, of importance 0
        frame 2 (b.svg): nothing is left, so the frame is dark
        2 frames, 2 with sacrifices

        """
  })
}

test "ends aren't joined across a zone, even to save a stroke" with scenarios {
  with_tool(() => {
    shapes = [path("left", 0, "M-5000 0H-500"), path("right", 1, "M500 0H5000")]
    options = "--budget 60 --max-step 1000 --join-gap 1500 --jump-dwell 20"
    expect kept_out("mic_stand -50,-32768 50,4000", options, shapes).list == """
      frame 1 (a.svg): dropped path #left on line 2, of importance 0
      1 frame, 1 with sacrifices

      """
  })
}

test "a coarse ring stays out of a camera, and one inside it leaves a dark frame" with scenarios {
  with_tool(() => {
    (around, inside) = ("<circle id='ring' r='5000'/>", "<circle id='ring' r='3000'/>")
    write_frame("b.svg", [inside], field)
    options = "b.svg --budget 500 --max-step 3000 --tolerance 2000 --max-tolerance 2000"
    expect kept_out("camera-1 -3500,-3500 3500,3500", options, [around]).list == """
      frame 2 (b.svg): removed circle #ring on line 2, to keep out of camera-1
      frame 2 (b.svg): nothing is left, so the frame is dark
      2 frames, 1 with sacrifices

      """
  })
}

test "zones that can't be used stop the show, and nothing is saved" with scenarios {
  with_tool(() => {
    write_file("hall.csv", town_hall)
    write_file("empty.txt", "# Later\n\n")
    write_file(
      "venue.txt",
      """
        # An L needs two zones
        crowd -32768,-32768 32767,-12000
        stairs 0,0 9000,0 9000,3000 3000,3000 3000,9000 0,9000
        """,
    )

    for (arguments, complaint) in [
      ("--zones venue.txt -o old.ild", "venue.txt:3: stairs isn't convex"),
      ("--zones empty.txt -o old.ild", "empty.txt: it has no zones"),
      ("--zones lost.txt -o old.ild", "\"lost.txt\": no such file or folder"),
      (
        "--zones hall.csv --zones hall.csv -o old.ild",
        "--zones: can only be given once (see --help)",
      ),
      ("--zones hall.csv -o hall.csv", "--out is the zone file (see --help)"),
    ] {
      result = run_command("tick.svg {limits} {arguments}")
      expect result.exit_code == 2 and result.stdout == ""
      expect result.stderr.lines()[0] == "laserize: {complaint}"
      expect read_file("old.ild") == "old" and read_file("hall.csv") == town_hall
    }
  })
}

test "the help has --zones, and doesn't say that it can be repeated" with scenarios {
  with_tool(() => {
    result = run_command(each("-h", "--help"))
    expect result.exit_code == 0 and result.stdout.starts_with("usage: laserize")
    expect result.stdout.contains("--zones FILE") and not result.stdout.contains("repeated")
  })
}

test "a preview shows each zone and its name in every frame, under the light" with scenarios {
  with_tool(() => {
    write_file("venue.txt", town_hall)
    write_frame("dark.svg", [])
    expect run_command("tick.svg dark.svg --zones venue.txt {limits} -o show.html").exit_code == 0
    page = read_file("show.html") else panic("it was saved")
    pictures = page.split_text("<figure>").list()[1..]
    expect pictures.size == 2
    for picture in pictures {
      (backdrop, _) = picture.cut_text("<path")
      expect backdrop.contains("points='-32768,32768 32767,32768 32767,12000 -32768,12000' fill=")
      expect backdrop.contains("points='12000,-9000 32767,-15000 32767,-22000 12000,-14000' fill=")
      expect backdrop.contains(">crowd</text>") and backdrop.contains(">balcony</text>")
      expect picture.contains("Shaded zones get no light: crowd, balcony")
    }
  })
}

const ell = "<path id='ell' d='M1000 -2000H9000V-5000'/>"

// Each way to flip, with what it multiplies x and y by.
const flips: List<(Text, Int, Int)> = [
  ("--flip-x", -1, 1),
  ("--flip-y", 1, -1),
  ("--flip-y --flip-x", -1, -1),
  ("--flip-x --flip-x", -1, 1),
  ("--flip-y --flip-y", 1, -1),
]

// Returns what's printed, once it's checked that each flip prints the same and only changes signs.
fn same_when_flipped(arguments: Str) -> Text {
  plain = saved_by(arguments)
  for (switches, across, up) in flips {
    flipped = saved_by("{switches} {arguments}")
    expect flipped.list == plain.list
    expect flipped.rows() == plain.rows().map(row => {
      Row { ..row, at: Position { x: across * row.at.x, y: up * row.at.y } }
    })
  }

  plain.list
}

test "a flipped L is lit through its mirrored corners, in each kind of file" with scenarios {
  with_tool(() => {
    write_frame("a.svg", [ell], field)
    (switches, across, up) = flips[each(0..3)]
    for format in ["csv", "ild", "html"] {
      expect run_command("a.svg {switches} --budget 100 --max-step 1500 -o show.{format}")
        == CommandResult { stdout: "1 frame, 0 with sacrifices\n" }
    }

    rows = read_file("show.csv") else panic("it was saved")
    records = read_file_bytes("show.ild") else panic("it was saved")
    page = read_file("show.html") else panic("it was saved")
    for (x, y) in [(1000, 2000), (9000, 2000), (9000, 5000)].map(((x, y)) => (across * x, up * y)) {
      expect rows.contains("\n1,{x},{y},1,255,0,0\n")
      expect records[32..].chunks(8).any(record => {
        record == concat([u16.wrap(x).be_bytes(), u16.wrap(y).be_bytes(), [0, 0, 0, 255]])
      })

      expect page.contains("M{x},{-y}z")  // A page's y grows downward.
    }

    // Nothing turns the picture as a whole, which would turn its words too.
    expect not page.contains("transform") and not page.contains("-0")
  })
}

test "a flip changes no frame's sacrifices, and only the signs of its points" with scenarios {
  with_tool(() => {
    write_frame("a.svg", [ell], field)
    shapes = [
      path("logo", 1, "M1000 -2000H9000V-5000"),
      "<path id='spark' stroke='lime' d='M-30000 25000h2000'/>",
      "<text id='title'>Hello</text>",
    ]

    write_frame("b.svg", shapes, field)
    write_frame("c.svg", [], field)
    expect same_when_flipped("a.svg b.svg c.svg --budget 60 --max-step 1500") == """
      frame 2 (b.svg): left out text #title on line 4: it has to be converted to paths
      frame 2 (b.svg): dropped path #spark on line 3, of importance 0
      3 frames, 1 with sacrifices

      """
  })
}

test "a flipped curve is coarsened to the same points" with scenarios {
  with_tool(() => {
    write_frame("a.svg", ["<circle id='sun' cx='7000' cy='-4000' r='12000'/>"], field)
    expect same_when_flipped("a.svg --budget 40 --max-step 20000 --no-padding") == """
      frame 1 (a.svg): coarsened curves by up to 128 units
      1 frame, 1 with sacrifices

      """
  })
}

test "a line that runs off the page can be flipped" with scenarios {
  with_tool(() => {
    write_file(
      "a.svg",
      "<svg viewBox='0 0 200 100' stroke='blue'><path d='M-50 20H100V50H250'/></svg>",
    )

    write_frame("b.svg", ["<path d='M-9e9 -9e9L9e9 9e9'/>"])
    expect same_when_flipped("a.svg b.svg --budget 200 --max-step 1500")
      == "2 frames, 0 with sacrifices\n"
  })
}

test "the flips are in the help, and take no value" with scenarios {
  with_tool(() => {
    switch = each("--flip-x", "--flip-y")
    expect run_command("--help").stdout.contains("  {switch}  ")
    result = run_command("tick.svg {switch}=yes {limits} -o old.ild")
    expect result.exit_code == 2 and result.stdout == "" and result.stderr.contains(switch)
    expect read_file("old.ild") == "old"
  })
}

test "a picture that's flipped into a zone is cut, and one flipped out is whole" with scenarios {
  with_tool(() => {
    shapes = [path("star", 0, "M-20000 -20000h3000"), path("spark", 0, "M0 20000h3000")]
    show = kept_out(town_hall, "--flip-y --budget 300 --max-step 1500", shapes)
    expect show.list == """
      frame 1 (a.svg): removed path #star on line 2, to keep out of crowd
      1 frame, 1 with sacrifices

      """
    expect show.text().contains("\n1,0,20000,1,") and show.text().contains("\n1,3000,20000,1,")

    rails = [path("left", 0, "M-9000 -11000H-15000"), path("right", 0, "M9000 -11000H15000")]
    expect kept_out(town_hall, "--flip-x --budget 300 --max-step 1500", rails).list == """
      frame 1 (a.svg): cut path #left on line 2, to keep out of balcony
      1 frame, 1 with sacrifices

      """
  })
}

test "a flipped picture isn't joined or coarsened across a zone" with scenarios {
  with_tool(() => {
    dashes = [path("left", 0, "M1000 -9000H8500"), path("right", 0, "M9500 -9000H15000")]
    options = "--flip-x --flip-y --budget 500 --max-step 3000"
    expect kept_out("pole -9050,-32768 -8950,0", "{options} --join-gap 1500", dashes).list
      == "1 frame, 0 with sacrifices\n"

    ring = "<circle cx='9000' cy='-9000' r='5000'/>"
    coarse = "--tolerance 2000 --max-tolerance 2000"
    expect kept_out("camera -12500,-12500 -5500,-5500", "{options} {coarse}", [ring]).list
      == "1 frame, 0 with sacrifices\n"
  })
}

test "a flipped picture keeps out of a zone at the field's very edge" with scenarios {
  with_tool(() => {
    wall = "wall -32768,-32768 -32767,-32768 -32768,32767"
    expect kept_out(wall, "--flip-x --budget 300 --max-step 1500", [
      path("beam", 0, "M0 0H40000"),
    ]).list == """
      frame 1 (a.svg): cut path #beam on line 2, to keep out of wall
      1 frame, 1 with sacrifices

      """
  })
}

test "zones that miss both pictures, or cut them alike, change only signs" with scenarios {
  with_tool(() => {
    write_file("venue.txt", "band -32768,-3000 32767,3000\ncamera 20000,20000 21000,22000")
    write_frame("a.svg", [ell, "<circle id='sun' cx='7000' cy='-4000' r='12000'/>"], field)
    expect same_when_flipped("a.svg --zones venue.txt --budget 300 --max-step 1500") == """
      frame 1 (a.svg): cut path #ell on line 2, to keep out of band
      frame 1 (a.svg): cut circle #sun on line 3, to keep out of band
      1 frame, 1 with sacrifices

      """
  })
}

test "a flipped preview shows the zones and their names where they are" with scenarios {
  with_tool(() => {
    write_file("venue.txt", town_hall)
    backdrops = ["", "--flip-x", "--flip-y"].map(switch => {
      expect run_command("tick.svg --zones venue.txt {limits} -o show.html {switch}").exit_code == 0
      page = read_file("show.html") else panic("it was saved")
      copy page.cut_text("<path").0
    })

    expect backdrops[0].contains(">balcony</text>")
    expect backdrops.all(backdrop => backdrop == backdrops[0])
  })
}

test "a zone isn't lost in a comment that ends in a lone carriage return" with scenarios {
  with_tool(() => {
    write_frame("a.svg", [path("beam", 0, "M60 50h30")])
    arguments = "a.svg --zones venue.txt {roomy}"
    write_file(
      "venue.txt",
      "# hall\rb 19000,-100 21000,100\n# stage\u{2028}c 10000,-100 11000,100\nd 5,5 9,9\n",
    )
    expect saved_by(arguments).list == """
      frame 1 (a.svg): cut path #beam on line 2, to keep out of b, c
      1 frame, 1 with sacrifices

      """

    write_file("venue.txt", "# hall\r\nb 19000,-100 21000,100\rc 5,5\n")
    expect refusal_of(arguments) == CommandResult {
      exit_code: 2,
      stderr: "laserize: venue.txt:3: c needs two corners or more\n",
    }
  })
}

test "a shape that a variable or a sum could hide or show is refused" with scenarios {
  with_tool(() => {
    for (group, declaration) in [
      ("style='--w:0'", "stroke-width:var(--w)"),
      ("style='--show:none'", "display:var(--show)"),
      ("", "stroke-width:calc(2px - 2px)"),
      ("visibility='hidden' style='--v:visible'", "visibility:var(--v)"),
    ] {
      write_frame("a.svg", ["<g {group}>", "<path d='M10 10h20' style='{declaration}'/>", "</g>"])
      result = refusal_of("a.svg {roomy}")
      expect result.exit_code == 1
      expect result.stderr.starts_with(
        "laserize: a.svg:3: <path>: {declaration.replace(":", ": ")}"
      )
    }
  })
}

test "a very flat curve is lit where it's drawn" with scenarios {
  with_tool(() => {
    write_file("venue.txt", "above -32768,13200 32767,32767\ntip 19600,-13140 19700,-13060\n")
    bow = path("bow", 0, "M20 30 A3e17 3e17 0 0 1 80 70")
    expect show_of([bow], "--zones venue.txt {roomy}").list == """
      frame 1 (a.svg): cut path #bow on line 2, to keep out of tip
      1 frame, 1 with sacrifices

      """
    straight = path("bow", 0, "M20 30 L80 70")
    expect show_of([bow], roomy, format: "ild") == show_of([straight], roomy, format: "ild")

    write_file("venue.txt", "middle -20,-20 20,20\n")
    rim = "<circle id='rim' cx='-89950' cy='400050' r='410000'/>"
    expect show_of([rim], "--zones venue.txt {roomy}").list == """
      frame 1 (a.svg): cut circle #rim on line 2, to keep out of middle
      1 frame, 1 with sacrifices

      """
  })
}

// Returns the id of each shape that's dropped from a page of this size.
fn dropped_from(size: Str, shapes: Str, budget: Int) -> Text {
  listed = show_of([shapes], "--budget {budget} --max-step 1500", "0 0 {size}").list
  listed.words().filter(word => word.starts_with("#")).join(" ")
}

fn square(id: Str, x: Int, y: Int, side: Int) -> Text {
  "<rect id='{id}' x='{x}' y='{y}' width='{side}' height='{side}'/>"
}

test "equal squares don't flicker in turn as they move or spin" with scenarios {
  with_tool(() => {
    for x in 1001..=1003 {
      expect dropped_from("1920 1080", square("a", 800, 500, 60) + square("b", x, 500, 60), 50)
        == "#a"
    }

    places = [("a", 200, 300), ("b", 650, 250), ("c", 700, 600), ("d", 330, 720)]
    squares = places.map(((id, x, y)) => square(id, x, y, 64)).join("")
    for degrees in [3, 15, 45] {
      spun = "<g transform='rotate({degrees} 512 512)'>{squares}</g>"
      expect dropped_from("1024 1024", spun, 144) == "#a"
    }
  })
}

fn polyline(id: Str, count: Int, place: fn(F64) -> (F64, F64)) -> Text {
  points = List.filled_by(count + 1, i => place(F64(i) / F64(count))).map(((x, y)) => "{x},{y}")
  "<polyline id='{id}' points='{points.join(" ")}'/>"
}

test "a finely rippled line or ring is coarsened, and not dropped" with scenarios {
  set_time_limit(120s)
  with_tool(() => {
    line = path("line", 0, "M10 50 q.25 .4 .5 0" + " t.5 0".repeat(159))
    ring = polyline("ring", 4096, share => {
      radius = 30.0 + 0.25 * (300.0 * tau * share).sin()
      (50.0 + radius * (tau * share).cos(), 50.0 + radius * (tau * share).sin())
    })

    for (shape, budget) in [(line, 600), (line, 81), (ring, 600), (ring, 132)] {
      listed = show_of([shape], "--budget {budget} --max-step 1500").list
      expect listed.starts_with("frame 1 (a.svg): coarsened curves") and listed.lines().size == 2
    }
  })
}

test "a wave is kept even if the budget allows just one chord" with scenarios {
  with_tool(() => {
    wave = polyline("wave", 400, share => {
      (4000.0 * share - 2000.0, (100.0 * (20.0 * tau * share).sin()).round())
    })

    for limit in [512, 100] {
      options = "--budget 12 --max-step 20000 --max-tolerance {limit}"
      expect show_of([wave], options, field).list == """
        frame 1 (a.svg): coarsened curves by up to 100 units
        1 frame, 1 with sacrifices

        """
    }
  })
}
