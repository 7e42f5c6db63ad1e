// The command's refusals, and the ways out that they offer.
import server/scenarios { run_command }
import ./helpers { refused }
import ./main { with_tool }

const too_far_apart =
  "these stones can't fill the arc with equal gaps unless two neighbors are more than 180° apart"

test "a refusal says how far short the metal falls, and prints no marks" with scenarios {
  with_tool(() => {
    expect run_command("-r 10 -a 60 -m 0.25 9.9 9.9")
      == refused("the gap would be 0.100 mm, which is 0.150 mm short of the 0.250 mm minimum", [
        "try --arc 61.0",
        "or try --radius 10.15",
      ])
    expect run_command("-r 10 -a 300 -m 0.2 10.5 2 10.5")
      == refused(
        "the metal between stones 1 and 3 would be -0.500 mm (the stones overlap), "
          + "which is 0.700 mm short of the 0.200 mm minimum",
        ["try --arc 295.3", "or try --radius 10.70"],
      )
    expect run_command("-r 10 -a 5 -m 0.2 1 1 9")
      == refused(
        "the stones don't fit: the gap would be at most -1.000 mm (the stones overlap), "
          + "which is at least 1.200 mm short of the 0.200 mm minimum",
        ["try --arc 37.1", "or try --radius 73.36"],
      )
    expect run_command("-r 10 -a 270 -m 0.2 2 2") == refused(too_far_apart, ["try --arc 180.0"])
  })
}

test "a thin gap doesn't hide end stones that overlap" with scenarios {
  with_tool(() => {
    expect run_command("-r 9 -a 359 -m 0.3{" 3".repeat(19)}")
      == refused("the gap would be 0.117 mm, which is 0.183 mm short of the 0.300 mm minimum", [
        "also, the metal between stones 1 and 19 would be -2.843 mm (the stones overlap), "
          + "which is 3.143 mm short of the 0.300 mm minimum",
        "try --radius 189.08",
      ])
  })
}

test "a thin gap doesn't hide a thinner wall between graduated stones" with scenarios {
  with_tool(() => {
    expect run_command("-r 4.3 -a 330 -m 0.2 4 3.5 3 2.5 2 2.5 3 3.5 4").stderr.lines()[1]
      == "ring-spacer: also, the metal between stones 1 and 9 would be -1.775 mm (the stones "
        + "overlap), which is 1.975 mm short of the 0.200 mm minimum"
    expect run_command("-r 3.2 -a 140 -m 0.3 6 1 6").stderr.lines()[1]
      == "ring-spacer: also, the metal between stones 1 and 3 would be 0.014 mm, "
        + "which is 0.286 mm short of the 0.300 mm minimum"
  })
}

test "a refusal offers a longer arc or a larger radius, and each is accepted" with scenarios {
  rest = "-m 0.6 2 2.5 3 3.5 3 2.5 2"
  with_tool(() => {
    expect run_command("-r 9.5 -a 120 {rest}")
      == refused("the gap would be 0.548 mm, which is 0.052 mm short of the 0.600 mm minimum", [
        "try --arc 121.9",
        "or try --radius 9.65",
      ])
    expect run_command("-r 9.5 --arc 121.9 {rest}").exit_code == 0
    expect run_command("--radius 9.65 -a 120 {rest}").exit_code == 0
  })
}

test "a refusal offers a shorter arc when the ends collide" with scenarios {
  with_tool(() => {
    result = run_command("-r 9 -a 350 -m 0.2 3 2.5 2 2 2 2.5 3")
    expect result.exit_code == 1 and result.stdout == ""
    expect result.stderr.lines()[1..]
      == ["ring-spacer: try --arc 339.5", "ring-spacer: or try --radius 18.36"]
  })
}

test "a refusal doesn't advise a shorter arc when no arc is accepted" with scenarios {
  with_tool(() => {
    expect run_command("-r 4 -a fit -m 0.5 1 5 10") == refused(too_far_apart, ["try --radius 5.38"])
  })
}

test "an offer is left out for a full circle's arc, or if there's no such size" with scenarios {
  with_tool(() => {
    short = "the gap would be 0.100 mm, which is 0.100 mm short of the 0.200 mm minimum"
    expect run_command("-r 10 -m 0.2 19.9 19.9") == refused(short, ["try --radius 10.05"])
    expect run_command("-r 10 -a 180 -m 0.2 19.9 19.9") == refused(short, ["try --radius 10.05"])
    expect run_command("-r 10 -a 270 -m 0.2 21 21") == refused(
      "the stones don't fit: the gap would be at most -1.000 mm (the stones overlap), "
        + "which is at least 1.200 mm short of the 0.200 mm minimum"
    )

    // An open arc would take these, but the full circle is refused for its 180° limit.
    expect run_command("-r 4.99 -m 0 7 3 11").stderr.lines()[1..]
      == ["ring-spacer: try --radius 5.00"]
    expect run_command("-r 4.99 -a fit -m 0 7 3 11").exit_code == 0
  })
}
