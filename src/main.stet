// The command. Only this module reads or writes anything.
import cli
import io
import system
import ./world { World }

// Finds the eclipses of an invented world.
data Options {
  world: cli.File,  // the JSON file that describes the world
}

Options is cli.Cli { world as "WORLD" }

type Failure = bad_input(Text) | lost_output(Text)

fn read_world(path: Path) -> World {
  source = io.read_text(path) catch e { fail Failure.bad_input(e.unquoted()) }
  world.parse(source) catch e { fail Failure.bad_input("{path}: {e.message}") }
}

fn run(options: Options) {
  setting = read_world(options.world.path())
  Console.print("{setting.planet.name} has {setting.towns.size.with_noun("town", "towns")}.")
}

fn report_error(exit_code: u8, message: Str) -> u8 {
  io.report(exit_code, "eclipse: {system.unquoted_line(message)}")
}

fn main() -> u8 {
  options = cli.read<Options>("eclipse") catch e { return cli.report(e) }
  run(options) catch failure {
    return match failure {
      :bad_input(message) => report_error(2, message)
      :lost_output(message) => report_error(3, message)
    }
  }

  0
}
