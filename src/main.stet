// The command line. Only this module reads files or prints.
import cli
import io
import system
import ./craft { Craft, Mistake }
import ./overview
import ./planner { Survivor }
import ./report
import ./scenario { Scenario }

// Shows what a spacecraft can still do as its computers fail.
type Command =
  | check(craft: cli.File)  // check a spacecraft's description, and rank its functions
  | plan(craft: cli.File, PlanOptions)  // show what runs where, and explain what's shed
  | schedule(craft: cli.File, PlanOptions)  // show what runs where in each cycle of the frame
  // list what's shed for each combination of failed computers
  | survey(craft: cli.File, SurveyOptions)
  // simulate a scenario of faults, and report on each function
  | run(craft: cli.File, scenario: cli.File)

data PlanOptions {
  failed: List<Text>,  // leave out this computer
}

data SurveyOptions {
  failures: Size = 2,  // try up to N failed computers at once
}

Command is cli.Cli
SurveyOptions is cli.Cli { failures as "--failures N" }
PlanOptions is cli.Cli { failed as "--failed COMPUTER" }

fn PlanOptions.survivors(self, described: Craft) -> List<Survivor> {
  planner.survivors_without(described, @failed.map(name => described.computer_named(name)))
}

fn read_craft(file: cli.File) -> Craft {
  craft.read(io.read(file.path())) catch Mistake(mistake) {
    fail Mistake { message: "{file}: {mistake.message}" }
  }
}

fn read_scenario(file: cli.File, described: Craft) -> Scenario {
  scenario.read(io.read(file.path()), described) catch Mistake(mistake) {
    fail Mistake { message: "{file}: {mistake.message}" }
  }
}

fn answer(command: Command) -> Text {
  match command {
    :check(file) => {
      names = read_craft(file).functions.map(function => function.name)
      "Most important first: {names.join(", ")}\n"
    }
    :plan(file, options) => {
      described = read_craft(file)
      overview.plan(described, options.survivors(described))
    }
    :schedule(file, options) => {
      described = read_craft(file)
      overview.schedule(described, options.survivors(described))
    }
    :survey(file, options) => overview.survey(read_craft(file), options.failures)
    :run(craft_file, scenario_file) => {
      described = read_craft(craft_file)
      report.run(described, read_scenario(scenario_file, described))
    }
  }
}

fn main() -> u8 {
  command = cli.read<Command>("survive") catch e { return cli.report(e) }
  output = answer(command) catch e {
    return match e {
      Mistake(mistake) => io.report(2, "survive: {system.unquoted_line(mistake.message)}")
      io.Error(reason) => io.report(2, "survive: {reason}")
    }
  }

  io.with_stdout(add => add(output)) catch e {
    return io.report(3, "survive: output was lost: {e}")
  }

  0
}
