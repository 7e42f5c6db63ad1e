// The command, with `fit` for the radius or the arc.
import server/scenarios { run_command }
import ./helpers { printed_arc, printed_circle, refused }
import ./main { with_tool }

const eternity_ring = "4 3.8 3.6 3.4 3.2 3 2.8 2.6 2.4 2.2 2 2.2 2.4 2.6 2.8 3 3.2 3.4 3.6 3.8"

test "fits the radius of a full circle" with scenarios {
  marks = """
    20 stones around a full circle, at a radius of 10.240 mm
    Gap: 0.202 mm (minimum 0.200 mm)

    Stone  Diameter    Angle   Along  To next
        1     4.000    0.000   0.000   4.1024
        2     3.800   23.111   4.130   3.9024
        3     3.600   45.081   8.057   3.7024
        4     3.400   65.912  11.780   3.5024
        5     3.200   85.606  15.300   3.3024
        6     3.000  104.165  18.617   3.1024
        7     2.800  121.592  21.731   2.9024
        8     2.600  137.887  24.643   2.7024
        9     2.400  153.052  27.354   2.5024
       10     2.200  167.090  29.863   2.3024
       11     2.000  180.000  32.170   2.3024
       12     2.200  192.910  34.477   2.5024
       13     2.400  206.948  36.986   2.7024
       14     2.600  222.113  39.696   2.9024
       15     2.800  238.408  42.609   3.1024
       16     3.000  255.835  45.723   3.3024
       17     3.200  274.394  49.040   3.5024
       18     3.400  294.088  52.560   3.7024
       19     3.600  314.919  56.283   3.9024
       20     3.800  336.889  60.209   4.1024
    """
  with_tool(() => {
    expect run_command("--radius fit --min-metal 0.2 {eternity_ring}") == printed_circle(marks)
    expect run_command("--radius 10.24 --min-metal 0.2 {eternity_ring}") == printed_circle(marks)
  })
}

test "fits the radius to the wall between the ends of an arc" with scenarios {
  marks = """
    7 stones over 340° (first center to last), at a radius of 9.220 mm
    Gap: 6.417 mm (minimum 0.200 mm)

    Stone  Diameter    Angle   Along  To next
        1     3.000    0.000   0.000    9.167
        2     2.500   59.618   9.594    8.667
        3     2.000  115.685  18.616    8.417
        4     2.000  170.000  27.356    8.417
        5     2.000  224.315  36.097    8.667
        6     2.500  280.382  45.119    9.167
        7     3.000  340.000  54.713        -
    """
  with_tool(() => {
    expect run_command("-r fit -a 340 -m 0.2 3 2.5 2 2 2 2.5 3") == printed_arc(marks)
  })
}

test "says when no radius fits" with scenarios {
  with_tool(() => {
    expect run_command("-r fit -a 270 -m 0.2 2 2")
      == refused("no radius fits these stones over this arc")
  })
}

test "fits the arc" with scenarios {
  marks = """
    7 stones over 107.3° (first center to last), at a radius of 9.500 mm
    Gap: 0.202 mm (minimum 0.200 mm)

    Stone  Diameter    Angle   Along  To next
        1     2.000    0.000   0.000    2.452
        2     2.500   14.832   2.459    2.952
        3     3.000   32.711   5.424    3.452
        4     3.500   53.650   8.896    3.452
        5     3.000   74.589  12.367    2.952
        6     2.500   92.468  15.332    2.452
        7     2.000  107.300  17.791        -
    """
  stones = "2 2.5 3 3.5 3 2.5 2"
  with_tool(() => {
    expect run_command("--radius 9.5 --arc fit --min-metal 0.2 {stones}") == printed_arc(marks)
    expect run_command("-r 9.5 -a 107.3 -m 0.2 {stones}") == printed_arc(marks)
  })
}

test "fits an arc that leaves exactly the minimum" with scenarios {
  marks = """
    2 stones over 60° (first center to last), at a radius of 10.000 mm
    Gap: 0.200 mm (minimum 0.200 mm)

    Stone  Diameter   Angle   Along  To next
        1     9.800   0.000   0.000   10.000
        2     9.800  60.000  10.472        -
    """
  with_tool(() => {
    expect run_command("-r 10 -a fit -m 0.2 9.8 9.8") == printed_arc(marks)
  })
}

test "if no arc fits, the answer is the full circle's" with scenarios {
  with_tool(() => {
    refusal = run_command("-r 9.5 -a fit -m 0.2 {eternity_ring}")
    expect refusal.exit_code == 1 and refusal == run_command("-r 9.5 -m 0.2 {eternity_ring}")
    expect refusal.stderr.lines()[1..] == ["ring-spacer: try --radius 10.24"]

    // Only an arc of 308.571° would take these, which isn't a multiple of 0.1°.
    heptagon = "-r 10 -m 0.2{" 8.477674".repeat(7)}"
    circle = run_command("-a fit {heptagon}")
    expect circle.exit_code == 0 and circle == run_command(heptagon)
  })
}

test "prints the full circle if it takes stones that no arc does" with scenarios {
  marks = """
    7 stones around a full circle, at a radius of 10.000 mm
    Gap: 0.200 mm (minimum 0.200 mm)

    Stone  Diameter      Angle   Along  To next
        1  8.477674    0.00000   0.000   8.6776
        2  8.477674   51.42857   8.976   8.6776
        3  8.477674  102.85714  17.952   8.6776
        4  8.477674  154.28571  26.928   8.6776
        5  8.477674  205.71429  35.904   8.6776
        6  8.477674  257.14286  44.880   8.6776
        7  8.477674  308.57143  53.856   8.6776
    """
  with_tool(() => {
    expect run_command("-r 10 -a fit -m 0.2{" 8.477674".repeat(7)}") == printed_circle(marks)
  })
}
