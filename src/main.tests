// Saving a show. The tests of the command's other subjects are in command/.
import server/scenarios {
  CommandResult, check_all_or_nothing, check_concurrent, read_file, read_file_bytes, run_command,
}

const tick = "<svg viewBox='0 0 100 100'><path stroke='red' d='M50 50 h1'/></svg>"

// This has most of what's read, since the thorough tests damage it to look for panics.
const busy = """
  <?xml version="1.0"?><!-- a busy frame -->
  <svg viewBox="-50 -50 100 100" stroke="#0f0">
    <g transform="rotate(30) scale(1.5)" data-importance="2" style="opacity:.5">
      <path d="M0 0 c1 1 2 1 3 0 s1-2 2 0 q1 1 0 2 t-1 1 a3 2 10 1 0-4 0z"/>
      <rect width="4" height="3" rx="1"/><circle r="2%"/>
    </g>
    <polyline id="far" points="40,40 9e1,45 40,48"/>
    <text>hello</text>
  </svg>
  """

pub const limits = "--budget 120 --max-step 2000"

pub fn with_tool(scene: fn()) {
  files = [("tick.svg", tick), ("busy.svg", busy), ("bad.svg", "<svg>\n<g>"), ("old.ild", "old")]
  scenarios.run(main, autostart: false, files: files.map(x => (x.0, x.1.bytes)), scene)
}

test "frames are saved at the budget's size, and the sacrifices are listed" with scenarios {
  with_tool(() => {
    expect run_command("tick.svg busy.svg {limits} -o show.ild") == CommandResult {
      stdout: """
        frame 2 (busy.svg): left out text on line 8: it has to be converted to paths
        frame 2 (busy.svg): dropped part 1 of polyline #far on line 7, of importance 0
        frame 2 (busy.svg): dropped part 2 of polyline #far on line 7, of importance 0
        frame 2 (busy.svg): coarsened curves by up to 32 units
        2 frames, 1 with sacrifices

        """,
    }

    expect read_file_bytes("show.ild")?.size == 2 * (32 + 120 * 8) + 32
  })
}

test "without padding, a frame has only the points that it needs" with scenarios {
  with_tool(() => {
    expect run_command("tick.svg {limits} --no-padding -o show.ild").exit_code == 0
    expect read_file_bytes("show.ild")?.size == 32 + 12 * 8 + 32
  })
}

test "a CSV file has a row for each point" with scenarios {
  with_tool(() => {
    quick = "--budget 7 --max-step 700 --corner-dwell 0 --jump-dwell 0"
    expect run_command("tick.svg {quick} -o show.csv").exit_code == 0
    expect read_file("show.csv") == """
      frame,x,y,lit,red,green,blue
      1,0,0,0,0,0,0
      1,0,0,0,0,0,0
      1,0,0,1,255,0,0
      1,655,0,1,255,0,0
      1,655,0,0,0,0,0
      1,0,0,0,0,0,0
      1,0,0,0,0,0,0

      """
  })
}

test "a preview shows each frame with its sacrifices" with scenarios {
  with_tool(() => {
    expect run_command("tick.svg busy.svg {limits} -o show.html").exit_code == 0
    page = read_file("show.html") else panic("it was saved")
    expect page.count("<svg") == 2 and page.contains("M0,0 0,0 655,0 655,0")
    expect page.contains("frame 1 (tick.svg): 5 lit and 115 dark<ul></ul>")
    expect page.contains("<li>dropped part 1 of polyline #far")
  })
}

test "a frame that can't be read leaves the old show alone" with scenarios {
  with_tool(() => {
    expect run_command("tick.svg bad.svg {limits} -o old.ild")
      == CommandResult { exit_code: 1, stderr: "laserize: bad.svg:2: expected </g>\n" }
    expect run_command("tick.svg lost.svg {limits} -o old.ild")
      == CommandResult { exit_code: 2, stderr: "laserize: \"lost.svg\": no such file or folder\n" }
    expect read_file("old.ild") == "old"
  })
}

test "whatever fails, the show is the old one or the new one" with scenarios {
  with_tool(() => check_all_or_nothing("tick.svg {limits} -o old.ild"))
}

test "two runs that save the same show don't mix their frames" with scenarios {
  with_tool(() => check_concurrent("tick.svg {limits} -o old.ild", "busy.svg {limits} -o old.ild"))
}
