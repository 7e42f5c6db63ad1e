// The command, with `--surface`.
import server/scenarios { run_command }
import ./helpers { printed_arc, printed_circle, refused }
import ./main { with_tool }

test "gives the distances on a surface above the centers" with scenarios {
  marks = """
    7 stones over 120° (first center to last), at a radius of 9.500 mm
    Gap: 0.549 mm (minimum 0.200 mm)

    Stone  Diameter    Angle   Along  To next
        1     2.000    0.000   0.000    2.946
        2     2.500   16.940   2.957    3.472
        3     3.000   36.935   6.446    3.998
        4     3.500   60.000  10.472    3.998
        5     3.000   83.065  14.498    3.472
        6     2.500  103.060  17.987    2.946
        7     2.000  120.000  20.944        -
    """
  with_tool(() => {
    expect run_command("--radius 9.5 --arc 120 --min-metal 0.2 --surface 10 2 2.5 3 3.5 3 2.5 2")
      == printed_arc(marks, surface: "10.000")
  })
}

test "gives the distances on a surface below the centers" with scenarios {
  marks = """
    5 stones over 90° (first center to last), at a radius of 11.000 mm
    Gap: 0.792 mm (minimum 0.200 mm)

    Stone  Diameter   Angle   Along  To next
        1     3.000   0.000   0.000    3.748
        2     3.500  21.172   3.769    4.211
        3     4.000  45.000   8.011    4.211
        4     3.500  68.828  12.253    3.748
        5     3.000  90.000  16.022        -
    """
  with_tool(() => {
    expect run_command("-r 11 -a 90 -m 0.2 -s 10.2 3 3.5 4 3.5 3")
      == printed_arc(marks, surface: "10.200")
  })
}

test "closes a full circle on the surface" with scenarios {
  marks = """
    8 stones around a full circle, at a radius of 9.000 mm
    Gap: 2.884 mm (minimum 0.300 mm)

    Stone  Diameter    Angle   Along  To next
        1     5.000    0.000   0.000    8.143
        2     4.500   50.192   8.410    7.610
        3     4.000   96.893  16.235    7.077
        4     3.500  140.149  23.482    6.543
        5     3.000  180.000  30.159    6.543
        6     3.500  219.851  36.836    7.077
        7     4.000  263.107  44.084    7.610
        8     4.500  309.808  51.909    8.143
    """
  with_tool(() => {
    expect run_command("-r 9 -m 0.3 -s 9.6 5 4.5 4 3.5 3 3.5 4 4.5")
      == printed_circle(marks, surface: "9.600")
  })
}

test "Along is the nearest 0.001 mm just past a tie, on the centers or a surface" with scenarios {
  // The arc is 47.73650037 mm long.
  marks = """
    3 stones over 270° (first center to last), at a radius of 10.130 mm
    Gap: 13.718 mm (minimum 1.000 mm)

    Stone  Diameter    Angle   Along  To next
        1     5.000    0.000   0.000   18.718
        2     5.000  135.000  23.868   18.718
        3     5.000  270.000  47.737        -
    """
  with_tool(() => {
    expect run_command("-r 10.13 -a 270 -m 1 5 5 5") == printed_arc(marks)
    expect run_command("-r 10.13 -a 270 -m 1 -s 10.13 5 5 5")
      == printed_arc(marks, surface: "10.130")
    expect run_command("-r 9 -a 270 -m 1 -s 10.13 5 5 5").stdout.lines()[6] == marks.lines()[6]
  })
}

test "the surface is read and written like the radius" with scenarios {
  with_tool(() => {
    for (given, written) in [("1", "1.000"), ("1e6", "1000000.000"), ("10.12345678", "10.123457")] {
      expect run_command("-r 9.5 -a 120 -m 0.2 -s {given} 2 3 2").stdout.lines()[9]
        == "Along: around the surface, at a radius of {written} mm, from the mark of stone 1."
    }
  })
}

test "fits the arc to the centers, and not to the surface" with scenarios {
  marks = """
    7 stones over 107.3° (first center to last), at a radius of 9.500 mm
    Gap: 0.202 mm (minimum 0.200 mm)

    Stone  Diameter    Angle   Along  To next
        1     2.000    0.000   0.000    2.646
        2     2.500   14.832   2.653    3.186
        3     3.000   32.711   5.852    3.725
        4     3.500   53.650   9.598    3.725
        5     3.000   74.589  13.344    3.186
        6     2.500   92.468  16.542    2.646
        7     2.000  107.300  19.196        -
    """
  with_tool(() => {
    expect run_command("-r 9.5 -a fit -m 0.2 -s 10.25 2 2.5 3 3.5 3 2.5 2")
      == printed_arc(marks, surface: "10.250")
  })
}

test "fits the radius to the centers, and not to the surface" with scenarios {
  marks = """
    5 stones over 90° (first center to last), at a radius of 9.490 mm
    Gap: 0.202 mm (minimum 0.200 mm)

    Stone  Diameter   Angle   Along  To next
        1     3.000   0.000   0.000    3.638
        2     3.500  20.961   3.658    4.165
        3     4.000  45.000   7.854    4.165
        4     3.500  69.039  12.050    3.638
        5     3.000  90.000  15.708        -
    """
  with_tool(() => {
    expect run_command("-r fit -a 90 -m 0.2 -s 10 3 3.5 4 3.5 3")
      == printed_arc(marks, surface: "10.000")
  })
}

test "a refusal and its offers go by the circle of centers, whatever the surface" with scenarios {
  with_tool(() => {
    expect run_command("-r 9.5 -a 120 -m 0.6 -s 10 2 2.5 3 3.5 3 2.5 2")
      == refused("the gap would be 0.548 mm, which is 0.052 mm short of the 0.600 mm minimum", [
        "try --arc 121.9",
        "or try --radius 9.65",
      ])
  })
}

test "To next gets a fourth place on a surface where three would miss a seat" with scenarios {
  marks = """
    14 stones around a full circle, at a radius of 9.000 mm
    Gap: 2.005 mm (minimum 0.200 mm)

    Stone  Diameter    Angle   Along  To next
        1     2.000    0.000   0.000   4.4504
        2     2.000   25.714   4.488   4.4504
        3     2.000   51.429   8.976   4.4504
        4     2.000   77.143  13.464   4.4504
        5     2.000  102.857  17.952   4.4504
        6     2.000  128.571  22.440   4.4504
        7     2.000  154.286  26.928   4.4504
        8     2.000  180.000  31.416   4.4504
        9     2.000  205.714  35.904   4.4504
       10     2.000  231.429  40.392   4.4504
       11     2.000  257.143  44.880   4.4504
       12     2.000  282.857  49.368   4.4504
       13     2.000  308.571  53.856   4.4504
       14     2.000  334.286  58.344   4.4504
    """
  with_tool(() => {
    expect run_command("-r 9 -m 0.2 -s 10{" 2".repeat(14)}")
      == printed_circle(marks, surface: "10.000")
  })
}
