// setmap gives a controller's saved settings offsets that last from one release to the next.
import cli
import io
import system
import ./list_file

// Checks a list of settings.
data Options { list: cli.File }

Options is cli.Cli { list as "LIST" }

fn main() -> u8 {
  options = cli.read<Options>("setmap") catch e { return cli.report(e) }
  request = list_file.parse(io.read_text(options.list.path())) catch e {
    return io.report(2, "setmap: {system.unquoted_line("{e}")}")
  }

  Console.print("{request.release} has {request.settings.size} settings")
  0
}
