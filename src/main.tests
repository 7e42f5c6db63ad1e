// How the command line is read. The tests of the command's answers are in command_*.tests.
import server/scenarios { CommandResult, run_command }

// Inside `scene`, `run_command` runs the real main on a simulated machine.
pub fn with_tool(scene: fn()) { scenarios.run(main, autostart: false, scene) }

fn rejected(reason: Str) -> CommandResult {
  CommandResult { exit_code: 2, stderr: "ring-spacer: {reason} (see --help)\n" }
}

test "prints the help, and exits with 0" with scenarios {
  with_tool(() => {
    help = run_command("--help")
    expect help.exit_code == 0 and help.stderr == ""
    expect help.stdout.starts_with("usage: ring-spacer [options] [DIAMETER...]\nSpaces round")
    expect help.stdout.ends_with("\n  -h, --help\n")
    expect run_command("-h") == help and run_command("-r 9 -m 0.2 2 2 -h") == help
  })
}

test "a wrong command line is rejected" with scenarios {
  length_range = "has to be from 0.000001 to 1000000 mm"
  with_tool(() => {
    expect run_command("-r 9 2 2") == rejected("--min-metal is needed")
    expect run_command("-r 9 -m 0.2 2") == rejected("DIAMETER: needs at least two stones")
    expect run_command("-r 9 -m 0.2 2 0") == rejected("DIAMETER: {length_range}")
    expect run_command("-r -9 -m 0.2 2 2") == rejected("--radius: {length_range}")
    expect run_command("-r 1e7 -m 0.2 2 2") == rejected("--radius: {length_range}")
    expect run_command("-r nan -m 0.2 2 2")
      == rejected("--radius has to be a number, such as 0.5 or 1e-8")
    expect run_command("-r 9 -m -0.2 2 2")
      == rejected("--min-metal: has to be from 0 to 1000000 mm")
    expect run_command("-r 9 -a 0 -m 0.2 2 2")
      == rejected("--arc: has to be from 0.000001 to 360 degrees")
    expect run_command("-r 9 -a 361 -m 0.2 2 2")
      == rejected("--arc: has to be from 0.000001 to 360 degrees")
  })
}

test "a surface that isn't a number from 1 to 1000000 is rejected" with scenarios {
  with_tool(() => {
    for word in "fit nan inf".words() {
      expect run_command("-r 9.5 -a 120 -m 0.2 -s {word} 2 3 2")
        == rejected("--surface has to be a number, such as 0.5 or 1e-8")
    }

    for word in "0.9 0.999999 0 -10 1000000.000001".words() {
      expect run_command("-r 9.5 -a 120 -m 0.2 --surface {word} 2 3 2")
        == rejected("--surface: has to be from 1 to 1000000 mm")
    }
  })
}

test "only one value can be fit, and only the radius or the arc" with scenarios {
  not_a_number = "has to be a number, such as 0.5 or 1e-8"
  with_tool(() => {
    expect run_command("-r fit -a fit -m 0.2 2 2")
      == rejected("only one of --radius and --arc can be fit")
    expect run_command("-r 9 -m fit 2 2") == rejected("--min-metal {not_a_number}")
    expect run_command("-r 9 -m 0.2 2 fit") == rejected("DIAMETER {not_a_number}")
    expect run_command("-r 9 -a Fit -m 0.2 2 2") == rejected("--arc {not_a_number}")
  })
}

const two_stones = StoneSet { diameters: [1, 1], min_metal: 0 }

fn typed_back(radius: fit.FittedRadius, arc: fit.FittedArc) -> Request {
  words: List<Str> = ["-r", "{radius}", "-a", "{arc}", "-m", "0", "1", "1"]
  cli.parse<Options>("ring-spacer", words).request() else panic("both sizes are typed")
}

type Hundredths = Int where 1 <= it <= 100_000_000

test "every arc that can be offered reads back as itself" {
  for tenths in 1..=3599 {
    arc = fit.FittedArc.units(tenths)
    expect typed_back(1, arc) == fit.with_arc(two_stones, 1, arc)
  }
}

test "a radius that can be offered reads back as itself" (hundredths: Hundredths) {
  radius = fit.FittedRadius.units(hundredths)
  expect typed_back(radius, 1) == fit.with_radius(two_stones, radius, 1)
}
