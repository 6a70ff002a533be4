// cubechains [FILE]
//
// Reads drawings of solids, and lists them.
import cli
import io
import system
import ./solid { Solid }
import ./solid_file

// Designs chains of wooden cubes that fold into the solids drawn in FILE, or on standard input.
data Options { file: cli.File? }

Options is cli.Cli { file as "FILE" }

const bad_input: u8 = 2
const lost_output: u8 = 3

type BadInput { message: Text }

fn read_solids(file: cli.File?) -> List<Solid> {
  bytes = io.reader_or_stdin(file?.path()).read_all() catch e { fail BadInput { message: "{e}" } }
  text = bytes.utf8() else fail BadInput { message: "the drawings have to be plain text, in UTF-8" }
  solid_file.parse(text) catch mistake {
    fail BadInput { message: "line {mistake.line_number}: {mistake.problem.message}" }
  }
}

// Prints the message on standard error, with any control characters escaped, and returns the code.
fn report(exit_code: u8, message: Str) -> u8 {
  io.report(exit_code, "cubechains: {system.unquoted_line(message)}")
}

fn main() -> u8 {
  options = cli.read<Options>("cubechains") catch e { return cli.report(e) }
  solids = read_solids(options.file) catch e { return report(bad_input, e.message) }
  output = solids.map(solid => "{solid.name}: {solid.size()} cubes\n").join("")
  io.with_stdout(add => add(output)) catch e {
    return report(lost_output, "the output is incomplete: {e.text()}")
  }

  0
}
