// Flipping the picture, with zones and without.
import server/scenarios { CommandResult, read_file, read_file_bytes, run_command, write_file }
import ../geometry { Position }
import ../main { limits, with_tool }
import ./runs { Row, field, path, saved_by, write_frame }
import ./zones { kept_out, town_hall }

const ell = "<path id='ell' d='M1000 -2000H9000V-5000'/>"

// Each way to flip, with what it multiplies x and y by.
const flips: List<(Text, Int, Int)> = [
  ("--flip-x", -1, 1),
  ("--flip-y", 1, -1),
  ("--flip-y --flip-x", -1, -1),
  ("--flip-x --flip-x", -1, 1),
  ("--flip-y --flip-y", 1, -1),
]

// Returns what's printed, once it's checked that each flip prints the same and only changes signs.
fn same_when_flipped(arguments: Str) -> Text {
  plain = saved_by(arguments)
  for (switches, across, up) in flips {
    flipped = saved_by("{switches} {arguments}")
    expect flipped.list == plain.list
    expect flipped.rows() == plain.rows().map(row => {
      Row { ..row, at: Position { x: across * row.at.x, y: up * row.at.y } }
    })
  }

  plain.list
}

test "a flipped L is lit through its mirrored corners, in each kind of file" with scenarios {
  with_tool(() => {
    write_frame("a.svg", [ell], field)
    (switches, across, up) = flips[each(0..3)]
    for format in ["csv", "ild", "html"] {
      expect run_command("a.svg {switches} --budget 100 --max-step 1500 -o show.{format}")
        == CommandResult { stdout: "1 frame, 0 with sacrifices\n" }
    }

    rows = read_file("show.csv") else panic("it was saved")
    records = read_file_bytes("show.ild") else panic("it was saved")
    page = read_file("show.html") else panic("it was saved")
    for (x, y) in [(1000, 2000), (9000, 2000), (9000, 5000)].map(((x, y)) => (across * x, up * y)) {
      expect rows.contains("\n1,{x},{y},1,255,0,0\n")
      expect records[32..].chunks(8).any(record => {
        record == concat([u16.wrap(x).be_bytes(), u16.wrap(y).be_bytes(), [0, 0, 0, 255]])
      })

      expect page.contains("M{x},{-y}z")  // A page's y grows downward.
    }

    // Nothing turns the picture as a whole, which would turn its words too.
    expect not page.contains("transform") and not page.contains("-0")
  })
}

test "a flip changes no frame's sacrifices, and only the signs of its points" with scenarios {
  with_tool(() => {
    write_frame("a.svg", [ell], field)
    shapes = [
      path("logo", 1, "M1000 -2000H9000V-5000"),
      "<path id='spark' stroke='lime' d='M-30000 25000h2000'/>",
      "<text id='title'>Hello</text>",
    ]

    write_frame("b.svg", shapes, field)
    write_frame("c.svg", [], field)
    expect same_when_flipped("a.svg b.svg c.svg --budget 60 --max-step 1500") == """
      frame 2 (b.svg): left out text #title on line 4: it has to be converted to paths
      frame 2 (b.svg): dropped path #spark on line 3, of importance 0
      3 frames, 1 with sacrifices

      """
  })
}

test "a flipped curve is coarsened to the same points" with scenarios {
  with_tool(() => {
    write_frame("a.svg", ["<circle id='sun' cx='7000' cy='-4000' r='12000'/>"], field)
    expect same_when_flipped("a.svg --budget 40 --max-step 20000 --no-padding") == """
      frame 1 (a.svg): coarsened curves by up to 128 units
      1 frame, 1 with sacrifices

      """
  })
}

test "a line that runs off the page can be flipped" with scenarios {
  with_tool(() => {
    write_file(
      "a.svg",
      "<svg viewBox='0 0 200 100' stroke='blue'><path d='M-50 20H100V50H250'/></svg>",
    )

    write_frame("b.svg", ["<path d='M-9e9 -9e9L9e9 9e9'/>"])
    expect same_when_flipped("a.svg b.svg --budget 200 --max-step 1500")
      == "2 frames, 0 with sacrifices\n"
  })
}

test "the flips are in the help, and take no value" with scenarios {
  with_tool(() => {
    switch = each("--flip-x", "--flip-y")
    expect run_command("--help").stdout.contains("  {switch}  ")
    result = run_command("tick.svg {switch}=yes {limits} -o old.ild")
    expect result.exit_code == 2 and result.stdout == "" and result.stderr.contains(switch)
    expect read_file("old.ild") == "old"
  })
}

test "a picture that's flipped into a zone is cut, and one flipped out is whole" with scenarios {
  with_tool(() => {
    shapes = [path("star", 0, "M-20000 -20000h3000"), path("spark", 0, "M0 20000h3000")]
    show = kept_out(town_hall, "--flip-y --budget 300 --max-step 1500", shapes)
    expect show.list == """
      frame 1 (a.svg): removed path #star on line 2, to keep out of crowd
      1 frame, 1 with sacrifices

      """
    expect show.text().contains("\n1,0,20000,1,") and show.text().contains("\n1,3000,20000,1,")

    rails = [path("left", 0, "M-9000 -11000H-15000"), path("right", 0, "M9000 -11000H15000")]
    expect kept_out(town_hall, "--flip-x --budget 300 --max-step 1500", rails).list == """
      frame 1 (a.svg): cut path #left on line 2, to keep out of balcony
      1 frame, 1 with sacrifices

      """
  })
}

test "a flipped picture isn't joined or coarsened across a zone" with scenarios {
  with_tool(() => {
    dashes = [path("left", 0, "M1000 -9000H8500"), path("right", 0, "M9500 -9000H15000")]
    options = "--flip-x --flip-y --budget 500 --max-step 3000"
    expect kept_out("pole -9050,-32768 -8950,0", "{options} --join-gap 1500", dashes).list
      == "1 frame, 0 with sacrifices\n"

    ring = "<circle cx='9000' cy='-9000' r='5000'/>"
    coarse = "--tolerance 2000 --max-tolerance 2000"
    expect kept_out("camera -12500,-12500 -5500,-5500", "{options} {coarse}", [ring]).list
      == "1 frame, 0 with sacrifices\n"
  })
}

test "a flipped picture keeps out of a zone at the field's very edge" with scenarios {
  with_tool(() => {
    wall = "wall -32768,-32768 -32767,-32768 -32768,32767"
    expect kept_out(wall, "--flip-x --budget 300 --max-step 1500", [
      path("beam", 0, "M0 0H40000"),
    ]).list == """
      frame 1 (a.svg): cut path #beam on line 2, to keep out of wall
      1 frame, 1 with sacrifices

      """
  })
}

test "zones that miss both pictures, or cut them alike, change only signs" with scenarios {
  with_tool(() => {
    write_file("venue.txt", "band -32768,-3000 32767,3000\ncamera 20000,20000 21000,22000")
    write_frame("a.svg", [ell, "<circle id='sun' cx='7000' cy='-4000' r='12000'/>"], field)
    expect same_when_flipped("a.svg --zones venue.txt --budget 300 --max-step 1500") == """
      frame 1 (a.svg): cut path #ell on line 2, to keep out of band
      frame 1 (a.svg): cut circle #sun on line 3, to keep out of band
      1 frame, 1 with sacrifices

      """
  })
}

test "a flipped preview shows the zones and their names where they are" with scenarios {
  with_tool(() => {
    write_file("venue.txt", town_hall)
    backdrops = ["", "--flip-x", "--flip-y"].map(switch => {
      expect run_command("tick.svg --zones venue.txt {limits} -o show.html {switch}").exit_code == 0
      page = read_file("show.html") else panic("it was saved")
      copy page.cut_text("<path").0
    })

    expect backdrops[0].contains(">balcony</text>")
    expect backdrops.all(backdrop => backdrop == backdrops[0])
  })
}
