// Which strokes are dropped, and in what order.
import server/scenarios { CommandResult, run_command }
import ../main { with_tool }
import ./runs { path, show_of, write_frame }

const spark = "<path id='spark' d='M5 5h5'/>"

const cube_edges = "M30 40h30 M60 40v30 M60 70h-30 M30 70v-30 M40 30h30 M70 30v30 M70 60h-30 "
  + "M40 60v-30 M30 40l10-10 M60 40l10-10 M60 70l10-10 M30 70l10-10"

// Each side of each cell is a stroke, and the level ones come first.
fn grid_edges(cells: Int) -> Text {
  var level = "", upright = ""
  for line in 0..=cells {
    for cell in 0..cells {
      level.add("M{30 + 10 * cell} {30 + 10 * line}h10 ")
      upright.add("M{30 + 10 * line} {30 + 10 * cell}v10 ")
    }
  }

  level + upright
}

test "a wireframe that fits loses no edge to a spark" with scenarios {
  with_tool(() => {
    for (edges, budget) in [(cube_edges, 230), (grid_edges(2), 110), (grid_edges(4), 340)] {
      wireframe = path("wireframe", 1, edges)
      options = "--budget {budget} --max-step 1500"
      alone = show_of([wireframe], options, format: "ild")
      expect alone.list == "1 frame, 0 with sacrifices\n"

      show = show_of([wireframe, spark], options, format: "ild")
      expect show.list == """
        frame 1 (a.svg): dropped path #spark on line 3, of importance 0
        1 frame, 1 with sacrifices

        """
      expect show.bytes == alone.bytes
    }
  })
}

test "a cube loses no edge to a spark that's as important" with scenarios {
  with_tool(() => {
    expect show_of([spark, path("cube", 0, cube_edges)], "--budget 229 --max-step 1500").list == """
      frame 1 (a.svg): dropped path #spark on line 2, of importance 0
      1 frame, 1 with sacrifices

      """
  })
}

test "a cube loses no edge when two lower importances have to go" with scenarios {
  with_tool(() => {
    stage = [path("horizon", 1, "M5 90h90"), path("cube", 2, cube_edges), spark]
    expect show_of(stage, "--budget 240 --max-step 1500").list == """
      frame 1 (a.svg): dropped path #spark on line 4, of importance 0
      frame 1 (a.svg): dropped path #horizon on line 2, of importance 1
      1 frame, 1 with sacrifices

      """
  })
}

test "only the frame with the spark has a sacrifice" with scenarios {
  with_tool(() => {
    floor = path("floor", 1, grid_edges(4))
    write_frame("1.svg", [floor])
    write_frame("2.svg", [floor, spark])
    expect run_command("1.svg 2.svg --budget 340 --max-step 1500 -o show.ild") == CommandResult {
      stdout: """
        frame 2 (2.svg): dropped path #spark on line 3, of importance 0
        2 frames, 1 with sacrifices

        """,
    }
  })
}

const border = "<rect id='border' x='1' y='1' width='98' height='98'/>"
const logo = "<circle id='logo' cx='50' cy='50' r='10'/>"
const near_spark = "<path id='spark' d='M30 30h5'/>"

fn major(shape: Str) -> Text { "<g data-importance='1'>{shape}</g>" }

test "a border that can't fit doesn't take its equals with it" with scenarios {
  with_tool(() => {
    options = "--budget 500 --max-step 600"
    show = show_of([border, logo, near_spark], options, format: "ild")
    expect show.list == """
      frame 1 (a.svg): dropped rect #border on line 2, of importance 0
      1 frame, 1 with sacrifices

      """
    expect show.bytes == show_of([logo, near_spark], options, format: "ild").bytes
  })
}

test "strokes that are too long go after lesser ones, and the shorter first" with scenarios {
  with_tool(() => {
    wave = path("wave", 1, "M5 50l10-45 10 90 10-90 10 90 10-90 10 90 10-90 10 90 10-45")
    shapes = [wave, major(border), major(logo), near_spark]
    expect show_of(shapes, "--budget 500 --max-step 600").list == """
      frame 1 (a.svg): dropped path #spark on line 5, of importance 0
      frame 1 (a.svg): dropped rect #border on line 3, of importance 1
      frame 1 (a.svg): dropped path #wave on line 2, of importance 1
      1 frame, 1 with sacrifices

      """
  })
}

test "once the border has gone, the rest go shortest first" with scenarios {
  with_tool(() => {
    box = "<rect id='box' x='20' y='20' width='60' height='60'/>"
    expect show_of([near_spark, box, border], "--budget 380 --max-step 600").list == """
      frame 1 (a.svg): dropped rect #border on line 4, of importance 0
      frame 1 (a.svg): dropped path #spark on line 2, of importance 0
      1 frame, 1 with sacrifices

      """
  })
}

test "a long stroke that fits, or is more important, still outlasts the rest" with scenarios {
  with_tool(() => {
    write_frame("1.svg", ["<rect x='12' y='12' width='76' height='76'/>", logo, near_spark])
    write_frame("2.svg", [major(border), logo])
    expect run_command("1.svg 2.svg --budget 500 --max-step 600 -o show.ild") == CommandResult {
      stdout: """
        frame 1 (1.svg): dropped path #spark on line 4, of importance 0
        frame 1 (1.svg): dropped circle #logo on line 3, of importance 0
        frame 2 (2.svg): dropped circle #logo on line 3, of importance 0
        frame 2 (2.svg): dropped rect #border on line 2, of importance 1
        frame 2 (2.svg): nothing is left, so the frame is dark
        2 frames, 2 with sacrifices

        """,
    }
  })
}

test "the pieces that the page's edge leaves are dropped as strokes" with scenarios {
  with_tool(() => {
    moon = "<circle id='moon' cx='0' cy='50' r='20'/>"
    far = "<polyline id='far' points='90,40 110,45 90,50'/>"
    show = show_of([moon, far], "--budget 1 --max-step 1500", format: "ild")
    expect show.list == """
      frame 1 (a.svg): dropped part 1 of polyline #far on line 3, of importance 0
      frame 1 (a.svg): dropped part 2 of polyline #far on line 3, of importance 0
      frame 1 (a.svg): dropped circle #moon on line 2, of importance 0
      frame 1 (a.svg): nothing is left, so the frame is dark
      1 frame, 1 with sacrifices

      """
    expect show.digest() == "ea0c4b10eaa0ce2f"
  })
}

// Returns the id of each shape that's dropped from a page of this size.
fn dropped_from(size: Str, shapes: Str, budget: Int) -> Text {
  listed = show_of([shapes], "--budget {budget} --max-step 1500", "0 0 {size}").list
  listed.words().filter(word => word.starts_with("#")).join(" ")
}

fn square(id: Str, x: Int, y: Int, side: Int) -> Text {
  "<rect id='{id}' x='{x}' y='{y}' width='{side}' height='{side}'/>"
}

test "equal squares don't flicker in turn as they move or spin" with scenarios {
  with_tool(() => {
    for x in 1001..=1003 {
      expect dropped_from("1920 1080", square("a", 800, 500, 60) + square("b", x, 500, 60), 50)
        == "#a"
    }

    places = [("a", 200, 300), ("b", 650, 250), ("c", 700, 600), ("d", 330, 720)]
    squares = places.map(((id, x, y)) => square(id, x, y, 64)).join("")
    for degrees in [3, 15, 45] {
      spun = "<g transform='rotate({degrees} 512 512)'>{squares}</g>"
      expect dropped_from("1024 1024", spun, 144) == "#a"
    }
  })
}
