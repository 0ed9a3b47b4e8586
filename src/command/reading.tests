// What a drawing may have, and how the rest is listed or refused.
import server/scenarios { CommandResult, read_file, run_command, write_file }
import ../main { with_tool }
import ./runs { path, refusal_of, roomy, show_of, write_frame }

test "each unlit shape is listed with its reason, unless it's hidden" with scenarios {
  with_tool(() => {
    shapes: List<Text> = [
      "<rect id='cover' width='20' height='20' stroke='none' fill='black'/>",
      "<path id='ink' d='M10 30h20' stroke='#000'/>",
      "<path id='hair' d='M10 40h20' stroke-width='0'/>",
      "<path id='speck' d='M40 50z'/>",
      "<path id='away' d='M200 200h5'/>",
      "<path id='unseen' d='M10 60h20' visibility='hidden'/>",
      "<path id='dot' d='M60 50z' stroke-linecap='round'/>",
    ]

    show = show_of(shapes, roomy)
    expect show.list == """
      frame 1 (a.svg): left out rect #cover on line 2: it has no stroke
      frame 1 (a.svg): left out path #ink on line 3: its stroke is black or transparent
      frame 1 (a.svg): left out path #hair on line 4: its stroke has no width
      frame 1 (a.svg): left out path #speck on line 5: it has no length, and no round or square cap
      1 frame, 1 with sacrifices

      """
    expect show.digest() == "fa633cfef1d8d37a"
  })
}

test "arrowheads are listed once for each shape, and its line is still traced" with scenarios {
  with_tool(() => {
    shapes: List<Text> = [
      "<defs><marker id='tip' orient='auto'><path d='M-5 -3L0 0L-5 3'/></marker></defs>",
      "<path id='arrow' d='M40 40h20' marker-start='url(#tip)' marker-end='url(#tip)'/>",
      "<text id='title'>GO</text>",
      "<g style='marker-end:url(#tip)'>",
      "<line id='pointer' x1='40' y1='50' x2='60' y2='50'/>",
      "<path id='plain' d='M40 60h20' style='marker:none'/>",
      "<path id='unseen' d='M40 70h20' display='none'/>",
      "</g>",
    ]

    options = "--budget 500 --max-step 600"
    show = show_of(shapes, options, format: "ild")
    expect show.list == """
      frame 1 (a.svg): left out the markers of path #arrow on line 3: they have to be converted to paths
      frame 1 (a.svg): left out text #title on line 4: it has to be converted to paths
      frame 1 (a.svg): left out the markers of line #pointer on line 6: they have to be converted to paths
      1 frame, 1 with sacrifices

      """
    expect show.bytes
      == show_of(["<path d='M40 40h20 M40 50h20 M40 60h20'/>"], options, format: "ild").bytes
  })
}

test "a shape with no id that doesn't start its line is listed with its column" with scenarios {
  with_tool(() => {
    write_file(
      "a.svg",
      """
        <svg viewBox="0 0 100 100" stroke="red" fill="none"><title>Café</title><path d="M30 30h5"/><path id="spark" d="M30 35h5"/>
          <path d="M30 40h5"/><text>GO</text>
        <g data-importance="1"><circle id="logo" cx="50" cy="50" r="10"/></g></svg>
        """,
    )

    expect run_command("a.svg --budget 117 --max-step 600 -o show.ild") == CommandResult {
      stdout: """
        frame 1 (a.svg): left out text on line 2, column 23: it has to be converted to paths
        frame 1 (a.svg): dropped path on line 1, column 72, of importance 0
        frame 1 (a.svg): dropped path #spark on line 1, of importance 0
        frame 1 (a.svg): dropped path on line 2, of importance 0
        1 frame, 1 with sacrifices

        """,
    }
  })
}

test "zero dashes, no transform and turned letters don't stop the show" with scenarios {
  with_tool(() => {
    shapes: List<Text> = [
      "<path id='solid' d='M40 40h20' stroke-dasharray='0'/>",
      "<path id='still' d='M40 50h20' transform='none'/>",
      "<text id='title' rotate='5'>GO</text>",
    ]

    options = "--budget 500 --max-step 600"
    show = show_of(shapes, options, format: "ild")
    expect show.list == """
      frame 1 (a.svg): left out text #title on line 4: it has to be converted to paths
      1 frame, 1 with sacrifices

      """
    expect show.bytes == show_of(["<path d='M40 40h20 M40 50h20'/>"], options, format: "ild").bytes
  })
}

test "a group that's only shown in one language is refused" with scenarios {
  with_tool(() => {
    write_frame("a.svg", ["<g systemLanguage='fr'><path d='M40 50h20'/></g>"])
    expect run_command("a.svg --budget 500 --max-step 600 -o old.ild") == CommandResult {
      exit_code: 1,
      stderr: "laserize: a.svg:2: <g>: systemLanguage isn't supported, since the viewer decides whether it shows\n",
    }

    expect read_file("old.ild") == "old"
  })
}

test "a shape that a variable or a sum could hide or show is refused" with scenarios {
  with_tool(() => {
    for (group, declaration) in [
      ("style='--w:0'", "stroke-width:var(--w)"),
      ("style='--show:none'", "display:var(--show)"),
      ("", "stroke-width:calc(2px - 2px)"),
      ("visibility='hidden' style='--v:visible'", "visibility:var(--v)"),
    ] {
      write_frame("a.svg", ["<g {group}>", "<path d='M10 10h20' style='{declaration}'/>", "</g>"])
      result = refusal_of("a.svg {roomy}")
      expect result.exit_code == 1
      expect result.stderr.starts_with(
        "laserize: a.svg:3: <path>: {declaration.replace(":", ": ")}"
      )
    }
  })
}

test "a function is harmless where plain values decide every stroke" with scenarios {
  with_tool(() => {
    shapes: List<Text> = [
      "<g stroke-width='calc(1px + 1px)' visibility='var(--v)'>",
      "<path id='plain' d='M40 50h20' stroke-width='2' visibility='visible'/>",
      "<path id='unseen' d='M40 60h20' visibility='hidden'/>",
      "<text id='title'>GO</text>",
      "</g>",
    ]

    show = show_of(shapes, roomy)
    expect show.list == """
      frame 1 (a.svg): left out text #title on line 5: it has to be converted to paths
      1 frame, 1 with sacrifices

      """
    expect show.digest() == "660fbed66b9e9330"
  })
}

test "a function behind an invalid value is refused, even inside a zone" with scenarios {
  with_tool(() => {
    write_file("venue.txt", "crowd -32768,-32768 32767,-12000\n")
    group = "<g stroke-width='var(--w)' style='stroke-width:null'>"
    write_frame("a.svg", [group, path("low", 0, "M40 90h20"), "</g>"])
    expect refusal_of("a.svg --zones venue.txt {roomy}") == CommandResult {
      exit_code: 1,
      stderr: "laserize: a.svg:2: <g>: stroke-width: var(--w) isn't supported, so give it a plain value\n",
    }
  })
}

test "a very flat curve is lit where it's drawn" with scenarios {
  with_tool(() => {
    write_file("venue.txt", "above -32768,13200 32767,32767\ntip 19600,-13140 19700,-13060\n")
    bow = path("bow", 0, "M20 30 A3e17 3e17 0 0 1 80 70")
    expect show_of([bow], "--zones venue.txt {roomy}").list == """
      frame 1 (a.svg): cut path #bow on line 2, to keep out of tip
      1 frame, 1 with sacrifices

      """
    straight = path("bow", 0, "M20 30 L80 70")
    expect show_of([bow], roomy, format: "ild") == show_of([straight], roomy, format: "ild")

    write_file("venue.txt", "middle -20,-20 20,20\n")
    rim = "<circle id='rim' cx='-89950' cy='400050' r='410000'/>"
    expect show_of([rim], "--zones venue.txt {roomy}").list == """
      frame 1 (a.svg): cut circle #rim on line 2, to keep out of middle
      1 frame, 1 with sacrifices

      """
  })
}

test "the long way round a very flat curve is refused" with scenarios {
  with_tool(() => {
    write_frame("a.svg", [
      path("line", 0, "M40 50h20"),
      path("bow", 0, "M20 30A3e17 3e17 0 1 1 80 70"),
    ])
    expect refusal_of("a.svg {roomy}", "ild") == CommandResult {
      exit_code: 1,
      stderr: "laserize: a.svg:3: <path>: it reaches too far off the page\n",
    }
  })
}
