// Keeping out of the zones in a zone file.
import server/scenarios { CommandResult, read_file, run_command, write_file }
import ../geometry
import ../main { limits, with_tool }
import ../venues
import ../zone_file
import ./runs { Row, Show, field, path, refusal_of, roomy, saved_by, show_of, write_frame }

pub const town_hall = """
  # Town hall
  crowd -32768,-32768 32767,-12000
  balcony 12000,9000 32767,15000 32767,22000 12000,14000
  """

// Returns the show of shapes on the field, once it's checked that no lit move touches a zone.
pub fn kept_out(venue: Str, options: Str, shapes: [Text]) -> Show {
  write_file("venue.txt", venue)
  show = show_of(shapes, "{options} --zones venue.txt", field)
  var from = geometry.home
  for Row { at, is_lit, .. } in show.rows() {
    expect not is_lit or zone_file.parse(venue).all(zone => venues.distance(zone, from, at) > 0.0)
    from = at
  }

  show
}

test "shapes that zones cut or remove are listed, however important they are" with scenarios {
  with_tool(() => {
    shapes = [
      "<circle id='sun' cx='10000' cy='0' r='14000'/>",
      path("spark", 5, "M-20000 20000h3000"),
      path("star", 0, "M-20000 -20000h3000"),
      "<text id='title'>Hello</text>",
    ]

    expect kept_out(town_hall, "--budget 1000 --max-step 1500", shapes).list == """
      frame 1 (a.svg): left out text #title on line 5: it has to be converted to paths
      frame 1 (a.svg): cut circle #sun on line 2, to keep out of crowd, balcony
      frame 1 (a.svg): removed path #spark on line 3, to keep out of crowd
      1 frame, 1 with sacrifices

      """
  })
}

test "zones have y upward, include their edges, and may overlap" with scenarios {
  with_tool(() => {
    venue = """
      desk -18000,-8000 -22000,-13000

      balcony 12000,14000 32767,22000 32767,15000 12000,9000
      crowd 32767,-32768 -32768,-12000
      """
    shapes = [
      path("under-the-slope", 0, "M25000 -10000h5000"),
      path("just-above", 0, "M-9000 11980h5000"),
      path("on-the-edge", 0, "M0 12000h5000"),
      path("rail", 0, "M13000 -11000h1000"),
      path("rail-upside-down", 0, "M13000 11000h1000"),
      path("covered-twice", 0, "M-20000 14000v-5000"),
      path("pair", 0, "M0 20000h900 M0 0h900"),
    ]

    expect kept_out(venue, "--budget 1000 --max-step 1500", shapes).list == """
      frame 1 (a.svg): removed path #on-the-edge on line 4, to keep out of crowd
      frame 1 (a.svg): removed path #rail on line 5, to keep out of balcony
      frame 1 (a.svg): removed path #covered-twice on line 7, to keep out of desk, crowd
      frame 1 (a.svg): cut path #pair on line 8, to keep out of crowd
      1 frame, 1 with sacrifices

      """
  })
}

test "what's cut away costs no points" with scenarios {
  with_tool(() => {
    shapes = [path("beam", 1, "M0 0V30000H20000"), path("spark", 0, "M-3000 -2000h2000")]
    venue = "crowd -32768,-32768 32767,-5000"
    expect kept_out(venue, "--budget 60 --max-step 1000", shapes).list == """
      frame 1 (a.svg): cut path #beam on line 2, to keep out of crowd
      1 frame, 1 with sacrifices

      """
  })
}

test "pieces are dropped as strokes, and a closed shape that's cut once is one" with scenarios {
  with_tool(() => {
    wire = path("wire", 0, "M-6000 -3000H20000")
    box = "<rect id='box' x='-12000' y='-4000' width='24000' height='16000'/>"
    write_frame("b.svg", [box], field)
    expect kept_out("pole -1000,1000 1000,32767", "b.svg --budget 62 --max-step 1000", [wire]).list
      == """
        frame 1 (a.svg): cut path #wire on line 2, to keep out of pole
        frame 1 (a.svg): dropped part 1 of path #wire on line 2, of importance 0
        frame 2 (b.svg): cut rect #box on line 2, to keep out of pole
        frame 2 (b.svg): dropped rect #box on line 2, of importance 0
        frame 2 (b.svg): nothing is left, so the frame is dark
        2 frames, 2 with sacrifices

        """
  })
}

test "ends aren't joined across a zone, even to save a stroke" with scenarios {
  with_tool(() => {
    shapes = [path("left", 0, "M-5000 0H-500"), path("right", 1, "M500 0H5000")]
    options = "--budget 60 --max-step 1000 --join-gap 1500 --jump-dwell 20"
    expect kept_out("mic_stand -50,-32768 50,4000", options, shapes).list == """
      frame 1 (a.svg): dropped path #left on line 2, of importance 0
      1 frame, 1 with sacrifices

      """
  })
}

test "a coarse ring stays out of a camera, and one inside it leaves a dark frame" with scenarios {
  with_tool(() => {
    (around, inside) = ("<circle id='ring' r='5000'/>", "<circle id='ring' r='3000'/>")
    write_frame("b.svg", [inside], field)
    options = "b.svg --budget 500 --max-step 3000 --tolerance 2000 --max-tolerance 2000"
    expect kept_out("camera-1 -3500,-3500 3500,3500", options, [around]).list == """
      frame 2 (b.svg): removed circle #ring on line 2, to keep out of camera-1
      frame 2 (b.svg): nothing is left, so the frame is dark
      2 frames, 1 with sacrifices

      """
  })
}

test "zones that can't be used stop the show, and nothing is saved" with scenarios {
  with_tool(() => {
    write_file("hall.csv", town_hall)
    write_file("empty.txt", "# Later\n\n")
    write_file(
      "venue.txt",
      """
        # An L needs two zones
        crowd -32768,-32768 32767,-12000
        stairs 0,0 9000,0 9000,3000 3000,3000 3000,9000 0,9000
        """,
    )

    for (arguments, complaint) in [
      ("--zones venue.txt -o old.ild", "venue.txt:3: stairs isn't convex"),
      ("--zones empty.txt -o old.ild", "empty.txt: it has no zones"),
      ("--zones lost.txt -o old.ild", "\"lost.txt\": no such file or folder"),
      (
        "--zones hall.csv --zones hall.csv -o old.ild",
        "--zones: can only be given once (see --help)",
      ),
      ("--zones hall.csv -o hall.csv", "--out is the zone file (see --help)"),
    ] {
      result = run_command("tick.svg {limits} {arguments}")
      expect result.exit_code == 2 and result.stdout == ""
      expect result.stderr.lines()[0] == "laserize: {complaint}"
      expect read_file("old.ild") == "old" and read_file("hall.csv") == town_hall
    }
  })
}

test "a zone isn't lost in a comment that ends in a lone carriage return" with scenarios {
  with_tool(() => {
    write_frame("a.svg", [path("beam", 0, "M60 50h30")])
    arguments = "a.svg --zones venue.txt {roomy}"
    write_file(
      "venue.txt",
      "# hall\rb 19000,-100 21000,100\n# stage\u{2028}c 10000,-100 11000,100\nd 5,5 9,9\n",
    )
    expect saved_by(arguments).list == """
      frame 1 (a.svg): cut path #beam on line 2, to keep out of b, c
      1 frame, 1 with sacrifices

      """

    write_file("venue.txt", "# hall\r\nb 19000,-100 21000,100\rc 5,5\n")
    expect refusal_of(arguments) == CommandResult {
      exit_code: 2,
      stderr: "laserize: venue.txt:3: c needs two corners or more\n",
    }
  })
}

test "the help has --zones, and doesn't say that it can be repeated" with scenarios {
  with_tool(() => {
    result = run_command(each("-h", "--help"))
    expect result.exit_code == 0 and result.stdout.starts_with("usage: laserize")
    expect result.stdout.contains("--zones FILE") and not result.stdout.contains("repeated")
  })
}

test "a preview shows each zone and its name in every frame, under the light" with scenarios {
  with_tool(() => {
    write_file("venue.txt", town_hall)
    write_frame("dark.svg", [])
    expect run_command("tick.svg dark.svg --zones venue.txt {limits} -o show.html").exit_code == 0
    page = read_file("show.html") else panic("it was saved")
    pictures = page.split_text("<figure>").list()[1..]
    expect pictures.size == 2
    for picture in pictures {
      (backdrop, _) = picture.cut_text("<path")
      expect backdrop.contains("points='-32768,32768 32767,32768 32767,12000 -32768,12000' fill=")
      expect backdrop.contains("points='12000,-9000 32767,-15000 32767,-22000 12000,-14000' fill=")
      expect backdrop.contains(">crowd</text>") and backdrop.contains(">balcony</text>")
      expect picture.contains("Shaded zones get no light: crowd, balcony")
    }
  })
}
