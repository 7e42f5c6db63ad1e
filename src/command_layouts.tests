// The layouts that the command prints, for typed sizes and no surface.
import server/scenarios { run_command }
import ./helpers { printed_arc, printed_circle }
import ./main { with_tool }

test "prints a partial arc" with scenarios {
  marks = """
    7 stones over 120° (first center to last), at a radius of 9.500 mm
    Gap: 0.549 mm (minimum 0.200 mm)

    Stone  Diameter    Angle   Along  To next
        1     2.000    0.000   0.000    2.799
        2     2.500   16.940   2.809    3.299
        3     3.000   36.935   6.124    3.799
        4     3.500   60.000   9.948    3.799
        5     3.000   83.065  13.773    3.299
        6     2.500  103.060  17.088    2.799
        7     2.000  120.000  19.897        -
    """
  with_tool(() => {
    expect run_command("--radius 9.5 --arc 120 --min-metal 0.2 2 2.5 3 3.5 3 2.5 2")
      == printed_arc(marks)
  })
}

test "prints a full circle, with all the places that its angles need" with scenarios {
  marks = """
    3 stones around a full circle, at a radius of 5.000 mm
    Gap: 1.000 mm (minimum 1.000 mm)

    Stone  Diameter     Angle   Along  To next
        1     7.000    0.0000   0.000    6.000
        2     3.000   73.7398   6.435    8.000
        3    11.000  180.0000  15.708   10.000
    """
  with_tool(() => {
    expect run_command("-r 5 -m 1 7 3 11") == printed_circle(marks)
    expect run_command("-r 5.00000000001 -a 360 -m 1 7 3 11") == printed_circle(marks)
  })
}

test "prints the extra place that stepping around a circle needs" with scenarios {
  stones = " 1.8".repeat(30)
  with_tool(() => {
    lines = run_command("-r 10 -m 0.29{stones}").stdout.lines()
    expect lines[1] == "Gap: 0.291 mm (minimum 0.290 mm)"
    expect lines[33] == "   30     1.800  348.000  60.737   2.0905"
  })
}

test "a layout's gap doesn't read as less than its minimum" with scenarios {
  // The gap is 0.2034 mm, and the minimum is 0.008 inches.
  with_tool(() => {
    lines = run_command("-r 10 -a 60 -m 0.2032 9.7966 9.7966").stdout.lines()
    expect lines[1] == "Gap: 0.2034 mm (minimum 0.2032 mm)"
  })
}

test "Along is the nearest 0.001 mm for a stone in the middle of the arc" with scenarios {
  marks = """
    7 stones over 120° (first center to last), at a radius of 10.800 mm
    Gap: 1.000 mm (minimum 0.200 mm)

    Stone  Diameter    Angle   Along  To next
        1     2.000    0.000   0.000    3.250
        2     2.500   17.308   3.263    3.750
        3     3.000   37.304   7.032    4.250
        4     3.500   60.000  11.310    4.250
        5     3.000   82.696  15.588    3.750
        6     2.500  102.692  19.357    3.250
        7     2.000  120.000  22.619        -
    """
  with_tool(() => {
    expect run_command("-r 10.8 -a 120 -m 0.2 2 2.5 3 3.5 3 2.5 2") == printed_arc(marks)
  })
}
