// The layouts that the command prints, for typed sizes and no surface.
import server/scenarios { run_command }
import ./helpers { printed_arc, printed_circle }
import ./main { with_tool }

test "prints a partial arc" with scenarios {
  marks = """
    7 stones over 120° (first center to last), at a radius of 9.500 mm
    Gap: 0.549 mm (minimum 0.200 mm)

    Stone  Diameter    Angle   Along  To next
        1     2.000    0.000   0.000    2.799
        2     2.500   16.940   2.809    3.299
        3     3.000   36.935   6.124    3.799
        4     3.500   60.000   9.948    3.799
        5     3.000   83.065  13.773    3.299
        6     2.500  103.060  17.088    2.799
        7     2.000  120.000  19.897        -
    """
  with_tool(() => {
    expect run_command("--radius 9.5 --arc 120 --min-metal 0.2 2 2.5 3 3.5 3 2.5 2")
      == printed_arc(marks)
  })
}

test "prints a full circle, with all the places that its angles need" with scenarios {
  marks = """
    3 stones around a full circle, at a radius of 5.000 mm
    Gap: 1.000 mm (minimum 1.000 mm)

    Stone  Diameter     Angle   Along  To next
        1     7.000    0.0000   0.000    6.000
        2     3.000   73.7398   6.435    8.000
        3    11.000  180.0000  15.708   10.000
    """
  with_tool(() => {
    expect run_command("-r 5 -m 1 7 3 11") == printed_circle(marks)
    expect run_command("-r 5.00000000001 -a 360 -m 1 7 3 11") == printed_circle(marks)
  })
}

test "prints the extra place that walking dividers around a circle needs" with scenarios {
  stones = " 1.8".repeat(30)
  with_tool(() => {
    lines = run_command("-r 10 -m 0.29{stones}").stdout.lines()
    expect lines[1] == "Gap: 0.291 mm (minimum 0.290 mm)"
    expect lines[33] == "   30     1.800  348.000  60.737   2.0905"
  })
}

test "a layout's gap doesn't read as less than its minimum" with scenarios {
  // The gap is 0.2034 mm, and the minimum is 0.008 inches.
  marks = """
    2 stones over 60° (first center to last), at a radius of 10.000 mm
    Gap: 0.2034 mm (minimum 0.2032 mm)

    Stone  Diameter   Angle   Along  To next
        1    9.7966   0.000   0.000   10.000
        2    9.7966  60.000  10.472        -
    """
  with_tool(() => {
    expect run_command("-r 10 -a 60 -m 0.2032 9.7966 9.7966") == printed_arc(marks)
  })
}

test "Along is the nearest 0.001 mm for a stone in the middle of the arc" with scenarios {
  marks = """
    7 stones over 120° (first center to last), at a radius of 10.800 mm
    Gap: 1.000 mm (minimum 0.200 mm)

    Stone  Diameter    Angle   Along  To next
        1     2.000    0.000   0.000    3.250
        2     2.500   17.308   3.263    3.750
        3     3.000   37.304   7.032    4.250
        4     3.500   60.000  11.310    4.250
        5     3.000   82.696  15.588    3.750
        6     2.500  102.692  19.357    3.250
        7     2.000  120.000  22.619        -
    """
  with_tool(() => {
    expect run_command("-r 10.8 -a 120 -m 0.2 2 2.5 3 3.5 3 2.5 2") == printed_arc(marks)
  })
}

test "stones may touch if the minimum is 0" with scenarios {
  marks = """
    6 stones around a full circle, at a radius of 10.000 mm
    Gap: 0.000 mm (minimum 0.000 mm)

    Stone  Diameter    Angle   Along  To next
        1    10.000    0.000   0.000   10.000
        2    10.000   60.000  10.472   10.000
        3    10.000  120.000  20.944   10.000
        4    10.000  180.000  31.416   10.000
        5    10.000  240.000  41.888   10.000
        6    10.000  300.000  52.360   10.000
    """
  with_tool(() => {
    expect run_command("-r 10 -m 0{" 10".repeat(6)}") == printed_circle(marks)
  })
}

test "To next gets a fourth place where three would thin the last wall" with scenarios {
  marks = """
    8 stones around a full circle, at a radius of 10.000 mm
    Gap: 0.254 mm (minimum 0.2524 mm)

    Stone  Diameter    Angle   Along  To next
        1     7.400    0.000   0.000   7.6536
        2     7.400   45.000   7.854   7.6536
        3     7.400   90.000  15.708   7.6536
        4     7.400  135.000  23.562   7.6536
        5     7.400  180.000  31.416   7.6536
        6     7.400  225.000  39.270   7.6536
        7     7.400  270.000  47.124   7.6536
        8     7.400  315.000  54.978   7.6536
    """
  with_tool(() => {
    expect run_command("-r 10 -m 0.2524{" 7.4".repeat(8)}") == printed_circle(marks)
  })
}
