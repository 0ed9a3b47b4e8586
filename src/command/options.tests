// The command line.
import server/scenarios { run_command }
import ../main { limits, with_tool }
import ./runs { field, path, show_of }

test "a wrong command line is refused" with scenarios {
  with_tool(() => {
    for (arguments, complaint) in [
      ("{limits} -o a.ild", "FRAME"),
      ("tick.svg --budget 9 -o a.ild", "--max-step"),
      ("tick.svg --budget 65536 --max-step 9 -o a.ild", "--budget"),
      ("tick.svg {limits} --tolerance 600 -o a.ild", "--tolerance is above --max-tolerance"),
      ("{limits} -o tick.svg busy.svg", "--out has to end in .ild, .csv or .html"),
      ("old.ild {limits} -o old.ild", "--out is one of the frames"),
    ] {
      result = run_command(arguments)
      expect result.exit_code == 2 and result.stderr.lines()[0].contains(complaint)
    }
  })
}

// Returns x for each point from the first lit one to the last, with a dark one's in parentheses.
fn traced_across(edges: Str, options: Str) -> Text {
  rows = show_of([path("line", 0, edges)], "--budget 99 --max-step 9000 {options}", field).rows()
  first = rows.find_where(row => row.is_lit) else panic("it fits")
  last = rows.find_last_where(row => row.is_lit) else panic("it fits")
  rows[first..last + 1].map(row => if row.is_lit { "{row.at.x}" } else { "({row.at.x})" }).join(" ")
}

test "each setting on the command line reaches the points" with scenarios {
  with_tool(() => {
    dashes = "M0 0h100 M130 0h100"
    expect traced_across(dashes, "--join-gap 30 --corner-dwell 0") == "0 230"
    expect traced_across(dashes, "--join-gap 29 --corner-dwell 1 --jump-dwell 2")
      == "0 100 100 (100) (130) (130) (130) 130 230 230"

    roof = "M0 0 l100 100 h100"
    expect traced_across(roof, "--corner-angle 45 --corner-dwell 1") == "0 100 100 200 200"
    expect traced_across(roof, "--corner-angle 46 --corner-dwell 1") == "0 100 200 200"

    bump = "M0 0 l500 20 l500 -20"
    expect traced_across(bump, "--tolerance 19 --corner-dwell 0") == "0 500 1000"
    expect traced_across(bump, "--tolerance 20 --corner-dwell 0") == "0 1000"
  })
}
