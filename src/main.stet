// The command line. Only this module reads files or prints.
import cli
import io
import system
import ./craft { Craft, Mistake }

// Shows what a spacecraft can still do as its computers fail.
type Command =
  | check(craft: cli.File)  // check a spacecraft's description, and rank its functions

Command is cli.Cli

fn read_craft(file: cli.File) -> Craft {
  craft.read(io.read(file.path())) catch Mistake(mistake) {
    fail Mistake { message: "{file}: {mistake.message}" }
  }
}

fn answer(command: Command) -> Text {
  match command {
    :check(file) => {
      names = read_craft(file).functions.map(function => function.name)
      "Most important first: {names.join(", ")}\n"
    }
  }
}

fn main() -> u8 {
  command = cli.read<Command>("survive") catch e { return cli.report(e) }
  output = answer(command) catch e {
    return match e {
      Mistake(mistake) => io.report(2, "survive: {system.unquoted_line(mistake.message)}")
      io.Error(reason) => io.report(2, "survive: {reason}")
    }
  }

  io.with_stdout(add => add(output)) catch e {
    return io.report(3, "survive: output was lost: {e}")
  }

  0
}
