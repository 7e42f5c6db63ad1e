// These tests run the real main on a simulated machine.
import server/scenarios { CommandResult, run_command }
import ./helpers { printed_arc, printed_circle }

fn with_tool(scene: fn()) { scenarios.run(main, autostart: false, scene) }

fn refused(reason: Str, later_lines: [Str] = []) -> CommandResult {
  rest = later_lines.map(line => "ring-spacer: {line}\n").join("")
  CommandResult { exit_code: 1, stderr: "ring-spacer: refused: {reason}\n{rest}" }
}

fn rejected(reason: Str) -> CommandResult {
  CommandResult { exit_code: 2, stderr: "ring-spacer: {reason} (see --help)\n" }
}

const too_far_apart =
  "these stones can't fill the arc with equal gaps unless two neighbors are more than 180° apart"

const eternity_ring = "4 3.8 3.6 3.4 3.2 3 2.8 2.6 2.4 2.2 2 2.2 2.4 2.6 2.8 3 3.2 3.4 3.6 3.8"

test "prints a partial arc" with scenarios {
  marks = """
    7 stones over 120° (first center to last), at a radius of 9.500 mm
    Gap: 0.549 mm (minimum 0.200 mm)

    Stone  Diameter    Angle   Along  To next
        1     2.000    0.000   0.000    2.799
        2     2.500   16.940   2.809    3.299
        3     3.000   36.935   6.124    3.799
        4     3.500   60.000   9.948    3.799
        5     3.000   83.065  13.773    3.299
        6     2.500  103.060  17.088    2.799
        7     2.000  120.000  19.897        -
    """
  with_tool(() => {
    expect run_command("--radius 9.5 --arc 120 --min-metal 0.2 2 2.5 3 3.5 3 2.5 2")
      == printed_arc(marks)
  })
}

test "prints a full circle, with all the places that its angles need" with scenarios {
  marks = """
    3 stones around a full circle, at a radius of 5.000 mm
    Gap: 1.000 mm (minimum 1.000 mm)

    Stone  Diameter     Angle   Along  To next
        1     7.000    0.0000   0.000    6.000
        2     3.000   73.7398   6.435    8.000
        3    11.000  180.0000  15.708   10.000
    """
  with_tool(() => {
    expect run_command("-r 5 -m 1 7 3 11") == printed_circle(marks)
    expect run_command("-r 5.00000000001 -a 360 -m 1 7 3 11") == printed_circle(marks)
  })
}

test "prints the extra place that stepping around a circle needs" with scenarios {
  stones = " 1.8".repeat(30)
  with_tool(() => {
    lines = run_command("-r 10 -m 0.29{stones}").stdout.lines()
    expect lines[1] == "Gap: 0.291 mm (minimum 0.290 mm)"
    expect lines[33] == "   30     1.800  348.000  60.737   2.0905"
  })
}

test "a layout's gap doesn't read as less than its minimum" with scenarios {
  // The gap is 0.2034 mm, and the minimum is 0.008 inches.
  with_tool(() => {
    lines = run_command("-r 10 -a 60 -m 0.2032 9.7966 9.7966").stdout.lines()
    expect lines[1] == "Gap: 0.2034 mm (minimum 0.2032 mm)"
  })
}

test "a refusal says how far short the metal falls, and prints no marks" with scenarios {
  with_tool(() => {
    expect run_command("-r 10 -a 60 -m 0.25 9.9 9.9")
      == refused("the gap would be 0.100 mm, which is 0.150 mm short of the 0.250 mm minimum", [
        "try --arc 61.0",
        "or try --radius 10.15",
      ])
    expect run_command("-r 10 -a 300 -m 0.2 10.5 2 10.5")
      == refused(
        "the metal between stones 1 and 3 would be -0.500 mm (the stones overlap), "
          + "which is 0.700 mm short of the 0.200 mm minimum",
        ["try --arc 295.3", "or try --radius 10.70"],
      )
    expect run_command("-r 10 -a 5 -m 0.2 1 1 9")
      == refused(
        "the stones don't fit: the gap would be at most -1.000 mm (the stones overlap), "
          + "which is at least 1.200 mm short of the 0.200 mm minimum",
        ["try --arc 37.1", "or try --radius 73.36"],
      )
    expect run_command("-r 10 -a 270 -m 0.2 2 2") == refused(too_far_apart, ["try --arc 180.0"])
  })
}

test "a refusal doesn't advise a shorter arc when no arc is accepted" with scenarios {
  with_tool(() => {
    expect run_command("-r 4 -a fit -m 0.5 1 5 10") == refused(too_far_apart, ["try --radius 5.38"])
  })
}

test "a thin gap doesn't hide end stones that overlap" with scenarios {
  with_tool(() => {
    expect run_command("-r 9 -a 359 -m 0.3{" 3".repeat(19)}")
      == refused("the gap would be 0.117 mm, which is 0.183 mm short of the 0.300 mm minimum", [
        "also, the metal between stones 1 and 19 would be -2.843 mm (the stones overlap), "
          + "which is 3.143 mm short of the 0.300 mm minimum",
        "try --radius 189.08",
      ])
  })
}

test "a thin gap doesn't hide a thinner wall between graduated stones" with scenarios {
  with_tool(() => {
    expect run_command("-r 4.3 -a 330 -m 0.2 4 3.5 3 2.5 2 2.5 3 3.5 4").stderr.lines()[1]
      == "ring-spacer: also, the metal between stones 1 and 9 would be -1.775 mm (the stones "
        + "overlap), which is 1.975 mm short of the 0.200 mm minimum"
    expect run_command("-r 3.2 -a 140 -m 0.3 6 1 6").stderr.lines()[1]
      == "ring-spacer: also, the metal between stones 1 and 3 would be 0.014 mm, "
        + "which is 0.286 mm short of the 0.300 mm minimum"
  })
}

test "a refusal offers a longer arc or a larger radius, and each is accepted" with scenarios {
  rest = "-m 0.6 2 2.5 3 3.5 3 2.5 2"
  with_tool(() => {
    expect run_command("-r 9.5 -a 120 {rest}")
      == refused("the gap would be 0.548 mm, which is 0.052 mm short of the 0.600 mm minimum", [
        "try --arc 121.9",
        "or try --radius 9.65",
      ])
    expect run_command("-r 9.5 --arc 121.9 {rest}").exit_code == 0
    expect run_command("--radius 9.65 -a 120 {rest}").exit_code == 0
  })
}

test "a refusal offers a shorter arc when the ends collide" with scenarios {
  with_tool(() => {
    result = run_command("-r 9 -a 350 -m 0.2 3 2.5 2 2 2 2.5 3")
    expect result.exit_code == 1 and result.stdout == ""
    expect result.stderr.lines()[1..]
      == ["ring-spacer: try --arc 339.5", "ring-spacer: or try --radius 18.36"]
  })
}

test "an offer is left out for a full circle's arc, or if there's no such size" with scenarios {
  with_tool(() => {
    short = "the gap would be 0.100 mm, which is 0.100 mm short of the 0.200 mm minimum"
    expect run_command("-r 10 -m 0.2 19.9 19.9") == refused(short, ["try --radius 10.05"])
    expect run_command("-r 10 -a 180 -m 0.2 19.9 19.9") == refused(short, ["try --radius 10.05"])
    expect run_command("-r 10 -a 270 -m 0.2 21 21") == refused(
      "the stones don't fit: the gap would be at most -1.000 mm (the stones overlap), "
        + "which is at least 1.200 mm short of the 0.200 mm minimum"
    )

    // An open arc would take these, but the full circle is refused for its 180° limit.
    expect run_command("-r 4.99 -m 0 7 3 11").stderr.lines()[1..]
      == ["ring-spacer: try --radius 5.00"]
    expect run_command("-r 4.99 -a fit -m 0 7 3 11").exit_code == 0
  })
}

test "fits the radius of a full circle" with scenarios {
  marks = """
    20 stones around a full circle, at a radius of 10.240 mm
    Gap: 0.202 mm (minimum 0.200 mm)

    Stone  Diameter    Angle   Along  To next
        1     4.000    0.000   0.000   4.1024
        2     3.800   23.111   4.130   3.9024
        3     3.600   45.081   8.057   3.7024
        4     3.400   65.912  11.780   3.5024
        5     3.200   85.606  15.300   3.3024
        6     3.000  104.165  18.617   3.1024
        7     2.800  121.592  21.731   2.9024
        8     2.600  137.887  24.643   2.7024
        9     2.400  153.052  27.354   2.5024
       10     2.200  167.090  29.863   2.3024
       11     2.000  180.000  32.170   2.3024
       12     2.200  192.910  34.477   2.5024
       13     2.400  206.948  36.986   2.7024
       14     2.600  222.113  39.696   2.9024
       15     2.800  238.408  42.609   3.1024
       16     3.000  255.835  45.723   3.3024
       17     3.200  274.394  49.040   3.5024
       18     3.400  294.088  52.560   3.7024
       19     3.600  314.919  56.283   3.9024
       20     3.800  336.889  60.209   4.1024
    """
  with_tool(() => {
    expect run_command("--radius fit --min-metal 0.2 {eternity_ring}") == printed_circle(marks)
    expect run_command("--radius 10.24 --min-metal 0.2 {eternity_ring}") == printed_circle(marks)
  })
}

test "fits the radius to the wall between the ends of an arc" with scenarios {
  marks = """
    7 stones over 340° (first center to last), at a radius of 9.220 mm
    Gap: 6.417 mm (minimum 0.200 mm)

    Stone  Diameter    Angle   Along  To next
        1     3.000    0.000   0.000    9.167
        2     2.500   59.618   9.594    8.667
        3     2.000  115.685  18.616    8.417
        4     2.000  170.000  27.356    8.417
        5     2.000  224.315  36.097    8.667
        6     2.500  280.382  45.119    9.167
        7     3.000  340.000  54.713        -
    """
  with_tool(() => {
    expect run_command("-r fit -a 340 -m 0.2 3 2.5 2 2 2 2.5 3") == printed_arc(marks)
  })
}

test "says when no radius fits" with scenarios {
  with_tool(() => {
    expect run_command("-r fit -a 270 -m 0.2 2 2")
      == refused("no radius fits these stones over this arc")
  })
}

test "fits the arc" with scenarios {
  marks = """
    7 stones over 107.3° (first center to last), at a radius of 9.500 mm
    Gap: 0.202 mm (minimum 0.200 mm)

    Stone  Diameter    Angle   Along  To next
        1     2.000    0.000   0.000    2.452
        2     2.500   14.832   2.459    2.952
        3     3.000   32.711   5.424    3.452
        4     3.500   53.650   8.896    3.452
        5     3.000   74.589  12.367    2.952
        6     2.500   92.468  15.332    2.452
        7     2.000  107.300  17.791        -
    """
  stones = "2 2.5 3 3.5 3 2.5 2"
  with_tool(() => {
    expect run_command("--radius 9.5 --arc fit --min-metal 0.2 {stones}") == printed_arc(marks)
    expect run_command("-r 9.5 -a 107.3 -m 0.2 {stones}") == printed_arc(marks)
  })
}

test "fits an arc that leaves exactly the minimum" with scenarios {
  marks = """
    2 stones over 60° (first center to last), at a radius of 10.000 mm
    Gap: 0.200 mm (minimum 0.200 mm)

    Stone  Diameter   Angle   Along  To next
        1     9.800   0.000   0.000   10.000
        2     9.800  60.000  10.472        -
    """
  with_tool(() => {
    expect run_command("-r 10 -a fit -m 0.2 9.8 9.8") == printed_arc(marks)
  })
}

test "if no arc fits, the answer is the full circle's" with scenarios {
  with_tool(() => {
    refusal = run_command("-r 9.5 -a fit -m 0.2 {eternity_ring}")
    expect refusal.exit_code == 1 and refusal == run_command("-r 9.5 -m 0.2 {eternity_ring}")
    expect refusal.stderr.lines()[1..] == ["ring-spacer: try --radius 10.24"]

    // Only an arc of 308.571° would take these, which isn't a multiple of 0.1°.
    heptagon = "-r 10 -m 0.2{" 8.477674".repeat(7)}"
    circle = run_command("-a fit {heptagon}")
    expect circle.exit_code == 0 and circle == run_command(heptagon)
  })
}

test "gives the distances on a surface above the centers" with scenarios {
  marks = """
    7 stones over 120° (first center to last), at a radius of 9.500 mm
    Gap: 0.549 mm (minimum 0.200 mm)

    Stone  Diameter    Angle   Along  To next
        1     2.000    0.000   0.000    2.946
        2     2.500   16.940   2.957    3.472
        3     3.000   36.935   6.446    3.998
        4     3.500   60.000  10.472    3.998
        5     3.000   83.065  14.498    3.472
        6     2.500  103.060  17.987    2.946
        7     2.000  120.000  20.944        -
    """
  with_tool(() => {
    expect run_command("--radius 9.5 --arc 120 --min-metal 0.2 --surface 10 2 2.5 3 3.5 3 2.5 2")
      == printed_arc(marks, surface: "10.000")
  })
}

test "gives the distances on a surface below the centers" with scenarios {
  marks = """
    5 stones over 90° (first center to last), at a radius of 11.000 mm
    Gap: 0.792 mm (minimum 0.200 mm)

    Stone  Diameter   Angle   Along  To next
        1     3.000   0.000   0.000    3.748
        2     3.500  21.172   3.769    4.211
        3     4.000  45.000   8.011    4.211
        4     3.500  68.828  12.253    3.748
        5     3.000  90.000  16.022        -
    """
  with_tool(() => {
    expect run_command("-r 11 -a 90 -m 0.2 -s 10.2 3 3.5 4 3.5 3")
      == printed_arc(marks, surface: "10.200")
  })
}

test "closes a full circle on the surface" with scenarios {
  marks = """
    8 stones around a full circle, at a radius of 9.000 mm
    Gap: 2.884 mm (minimum 0.300 mm)

    Stone  Diameter    Angle   Along  To next
        1     5.000    0.000   0.000    8.143
        2     4.500   50.192   8.410    7.610
        3     4.000   96.893  16.235    7.077
        4     3.500  140.149  23.482    6.543
        5     3.000  180.000  30.159    6.543
        6     3.500  219.851  36.836    7.077
        7     4.000  263.107  44.084    7.610
        8     4.500  309.808  51.909    8.143
    """
  with_tool(() => {
    expect run_command("-r 9 -m 0.3 -s 9.6 5 4.5 4 3.5 3 3.5 4 4.5")
      == printed_circle(marks, surface: "9.600")
  })
}

test "fits the arc to the centers, and not to the surface" with scenarios {
  marks = """
    7 stones over 107.3° (first center to last), at a radius of 9.500 mm
    Gap: 0.202 mm (minimum 0.200 mm)

    Stone  Diameter    Angle   Along  To next
        1     2.000    0.000   0.000    2.646
        2     2.500   14.832   2.653    3.186
        3     3.000   32.711   5.852    3.725
        4     3.500   53.650   9.598    3.725
        5     3.000   74.589  13.344    3.186
        6     2.500   92.468  16.542    2.646
        7     2.000  107.300  19.196        -
    """
  with_tool(() => {
    expect run_command("-r 9.5 -a fit -m 0.2 -s 10.25 2 2.5 3 3.5 3 2.5 2")
      == printed_arc(marks, surface: "10.250")
  })
}

test "fits the radius to the centers, and not to the surface" with scenarios {
  marks = """
    5 stones over 90° (first center to last), at a radius of 9.490 mm
    Gap: 0.202 mm (minimum 0.200 mm)

    Stone  Diameter   Angle   Along  To next
        1     3.000   0.000   0.000    3.638
        2     3.500  20.961   3.658    4.165
        3     4.000  45.000   7.854    4.165
        4     3.500  69.039  12.050    3.638
        5     3.000  90.000  15.708        -
    """
  with_tool(() => {
    expect run_command("-r fit -a 90 -m 0.2 -s 10 3 3.5 4 3.5 3")
      == printed_arc(marks, surface: "10.000")
  })
}

test "Along is the nearest 0.001 mm just past a tie, on the centers or a surface" with scenarios {
  // The arc is 47.73650037 mm long.
  marks = """
    3 stones over 270° (first center to last), at a radius of 10.130 mm
    Gap: 13.718 mm (minimum 1.000 mm)

    Stone  Diameter    Angle   Along  To next
        1     5.000    0.000   0.000   18.718
        2     5.000  135.000  23.868   18.718
        3     5.000  270.000  47.737        -
    """
  with_tool(() => {
    expect run_command("-r 10.13 -a 270 -m 1 5 5 5") == printed_arc(marks)
    expect run_command("-r 10.13 -a 270 -m 1 -s 10.13 5 5 5")
      == printed_arc(marks, surface: "10.130")
    expect run_command("-r 9 -a 270 -m 1 -s 10.13 5 5 5").stdout.lines()[6] == marks.lines()[6]
  })
}

test "Along is the nearest 0.001 mm for a stone in the middle of the arc" with scenarios {
  marks = """
    7 stones over 120° (first center to last), at a radius of 10.800 mm
    Gap: 1.000 mm (minimum 0.200 mm)

    Stone  Diameter    Angle   Along  To next
        1     2.000    0.000   0.000    3.250
        2     2.500   17.308   3.263    3.750
        3     3.000   37.304   7.032    4.250
        4     3.500   60.000  11.310    4.250
        5     3.000   82.696  15.588    3.750
        6     2.500  102.692  19.357    3.250
        7     2.000  120.000  22.619        -
    """
  with_tool(() => {
    expect run_command("-r 10.8 -a 120 -m 0.2 2 2.5 3 3.5 3 2.5 2") == printed_arc(marks)
  })
}

test "a refusal and its offers go by the circle of centers, whatever the surface" with scenarios {
  with_tool(() => {
    expect run_command("-r 9.5 -a 120 -m 0.6 -s 10 2 2.5 3 3.5 3 2.5 2")
      == refused("the gap would be 0.548 mm, which is 0.052 mm short of the 0.600 mm minimum", [
        "try --arc 121.9",
        "or try --radius 9.65",
      ])
  })
}

test "the surface is read and written like the radius" with scenarios {
  with_tool(() => {
    for (given, written) in [("1", "1.000"), ("1e6", "1000000.000"), ("10.12345678", "10.123457")] {
      expect run_command("-r 9.5 -a 120 -m 0.2 -s {given} 2 3 2").stdout.lines()[9]
        == "Along: around the surface, at a radius of {written} mm, from the mark of stone 1."
    }
  })
}

test "a surface that isn't a number from 1 to 1000000 is rejected" with scenarios {
  with_tool(() => {
    for word in "fit nan inf".words() {
      expect run_command("-r 9.5 -a 120 -m 0.2 -s {word} 2 3 2")
        == rejected("--surface has to be a number, such as 0.5 or 1e-8")
    }

    for word in "0.9 0.999999 0 -10 1000000.000001".words() {
      expect run_command("-r 9.5 -a 120 -m 0.2 --surface {word} 2 3 2")
        == rejected("--surface: has to be from 1 to 1000000 mm")
    }
  })
}

test "only one value can be fit, and only the radius or the arc" with scenarios {
  not_a_number = "has to be a number, such as 0.5 or 1e-8"
  with_tool(() => {
    expect run_command("-r fit -a fit -m 0.2 2 2")
      == rejected("only one of --radius and --arc can be fit")
    expect run_command("-r 9 -m fit 2 2") == rejected("--min-metal {not_a_number}")
    expect run_command("-r 9 -m 0.2 2 fit") == rejected("DIAMETER {not_a_number}")
    expect run_command("-r 9 -a Fit -m 0.2 2 2") == rejected("--arc {not_a_number}")
  })
}

test "prints the help, and exits with 0" with scenarios {
  with_tool(() => {
    help = run_command("--help")
    expect help.exit_code == 0 and help.stderr == ""
    expect help.stdout.starts_with("usage: ring-spacer [options] [DIAMETER...]\nSpaces round")
    expect help.stdout.ends_with("\n  -h, --help\n")
    expect run_command("-h") == help and run_command("-r 9 -m 0.2 2 2 -h") == help
  })
}

test "a wrong command line is rejected" with scenarios {
  length_range = "has to be from 0.000001 to 1000000 mm"
  with_tool(() => {
    expect run_command("-r 9 2 2") == rejected("--min-metal is needed")
    expect run_command("-r 9 -m 0.2 2") == rejected("DIAMETER: needs at least two stones")
    expect run_command("-r 9 -m 0.2 2 0") == rejected("DIAMETER: {length_range}")
    expect run_command("-r -9 -m 0.2 2 2") == rejected("--radius: {length_range}")
    expect run_command("-r 1e7 -m 0.2 2 2") == rejected("--radius: {length_range}")
    expect run_command("-r nan -m 0.2 2 2")
      == rejected("--radius has to be a number, such as 0.5 or 1e-8")
    expect run_command("-r 9 -m -0.2 2 2")
      == rejected("--min-metal: has to be from 0 to 1000000 mm")
    expect run_command("-r 9 -a 0 -m 0.2 2 2")
      == rejected("--arc: has to be from 0.000001 to 360 degrees")
    expect run_command("-r 9 -a 361 -m 0.2 2 2")
      == rejected("--arc: has to be from 0.000001 to 360 degrees")
  })
}

fn typed_back(radius: fit.Radius, arc: fit.Arc) -> Request {
  words: List<Str> = ["-r", "{radius}", "-a", "{arc}", "-m", "0", "1", "1"]
  cli.parse<Options>("ring-spacer", words).typed_request()
}

type RadiusSteps = Int where 1 <= it <= 100_000_000

test "every arc that can be offered reads back as itself" {
  for step in 1..=3599 {
    arc = fit.Arc.units(step)
    expect typed_back(1, arc) == fit.with_arc(typed_back(1, 1), arc)
  }
}

test "a radius that can be offered reads back as itself" (step: RadiusSteps) {
  radius = fit.Radius.units(step)
  expect typed_back(radius, 1) == fit.with_radius(typed_back(1, 1), radius)
}
