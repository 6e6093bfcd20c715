// The command itself: reads the files, prints the report and chooses the exit code.
import cli
import io
import system
import ./input

const program = "clockdrift"
const exit_bad_input: u8 = 2
const exit_output_lost: u8 = 3

// Estimates each device's clock offset and drift from logged timestamp exchanges.
data Options {
  log: cli.FileOrDash,  // a CSV file with the columns device,t1,t2,t3,t4, or - for standard input
}

Options is cli.Cli { log as "LOG" }

data BadFile { message: Text }

// Reads standard input if there's no path. `role` says which file it is, in a message.
fn read_file<T: Owned>(role: Str, path: Path?, parse: fn(Str) -> T fails input.Invalid) -> T {
  bytes = io.reader_or_stdin(path).read_all() catch e { fail BadFile { message: "{e}" } }
  text = bytes.utf8() else fail BadFile { message: "{role}: it isn't UTF-8 text" }
  parse(text) catch e { fail BadFile { message: "{role}: {e.message}" } }
}

fn report_error(exit_code: u8, message: Str) -> u8 {
  io.report(exit_code, "clockdrift: {system.unquoted_line(message)}")
}

fn main() -> u8 {
  options = cli.read<Options>(program) catch e { return cli.report(e) }
  devices = read_file("log", options.log.path(), text => input.read_log(text)) catch e {
    return report_error(exit_bad_input, e.message)
  }

  counts = devices.map((name, device) => "{name}: {device.exchanges.size}\n")
  io.with_stdout(add => add(counts.join(""))) catch e {
    return report_error(exit_output_lost, "the output is incomplete: {e.text()}")
  }

  0
}
