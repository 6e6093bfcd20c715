// The command itself: reads the files, prints the report and chooses the exit code.
import cli
import io
import system
import ./analysis { Analysis }
import ./envelope
import ./input { Device }
import ./marks { Mark }
import ./report { DeviceOffset }
import ./seconds

const program = "clockdrift"
const exit_refused: u8 = 1
const exit_bad_input: u8 = 2
const exit_output_lost: u8 = 3

type Millionths = Decimal(6)
type Ppm = Millionths where 0 <= it <= 1_000_000, "must be from 0 to 1000000"
type Milliseconds = Millionths where it >= 0, "can't be negative"

// A moment in the reference's time, written like a timestamp in the log.
data Time { nanos: Int }

Time is Shown {
  fn text(self) -> Text { seconds.format(@nanos) }
}

Time is FromText {
  misfit = "must be seconds, such as 1700000000.25, within ±9223372036"

  fn read(text: Str) -> Time? { Time { nanos: (try seconds.parse(text)).nanos } }
}

// Estimates each device's clock offset and drift from logged timestamp exchanges.
data Options {
  log: cli.FileOrDash,  // a CSV file with the columns device,t1,t2,t3,t4, or - for standard input
  steps: cli.File?,  // a CSV file of known steps, with the columns device,from,to
  max_drift: Ppm = 500,  // the fastest that a clock can drift, in parts per million
  wander: Ppm = 0,  // how far a clock's drift may vary either way, in parts per million
  tolerance: Milliseconds?,  // how far a clock may stray from its fit (default: the log's rounding)
  at: Time?,  // also give every device's offset at this time, in the reference's seconds
}

Options is cli.Cli {
  log as "LOG",
  steps as "--steps FILE",
  max_drift as "--max-drift PPM",
  wander as "--wander PPM",
  tolerance as "--tolerance MS",
  at as "--at TIME"
}

fn settings_of(options: Options) -> analysis.Settings {
  // A millionth of a ppm is one part in 10^12, and a millionth of a millisecond is a nanosecond.
  claim result.max_drift * 1_000_000_000_000 == options.max_drift.units * envelope.scale
  claim result.wander * 1_000_000_000_000 == options.wander.units * envelope.scale
  claim result.tolerance == options.tolerance?.units

  analysis.Settings {
    max_drift: options.max_drift.units * (envelope.ppm / 1_000_000),
    wander: options.wander.units * (envelope.ppm / 1_000_000),
    tolerance: options.tolerance?.units,
  }
}

data BadFile { message: Text }

// Reads standard input if there's no path.
fn read_file(path: Path?) -> List<u8> {
  io.reader_or_stdin(path).read_all() catch e { fail BadFile { message: "{e}" } }
}

// `role` says which file it is, in a message.
fn parse_file<T: Owned>(role: Str, bytes: [u8], parse: fn(Str) -> T fails input.Invalid) -> T {
  text = bytes.utf8() else fail BadFile { message: "{role}: it isn't UTF-8 text" }
  parse(text) catch e { fail BadFile { message: "{role}: {e.message}" } }
}

// A log may still be being written, so its last line may stop anywhere, even inside a character.
fn whole_lines(log: [u8]) -> [u8] {
  claim log.starts_with(result) and not log[result.size..].has('\n')
  claim result.is_empty() or result.last() == '\n'
  claim Log.line.calls.size == if result == log { 0 } else { 1 }

  whole = log[..if log.find_last('\n') is some(at) { at + 1 } else { 0 }]
  if whole.size < log.size {
    line = whole.count(byte => byte == '\n') + 1
    Log.line("clockdrift: log: line {line} has no line ending, so it was left out")
  }

  whole
}

// Each device is analyzed once, with its own marks and with the limits on the command line.
fn analyze_devices(
  devices: Map<Text, Device>,
  marked: Map<Text, List<Mark>>,
  options: Options,
) -> List<Analysis> {
  claim result.size == devices.size
  claim every name, device in devices {
    result.has(analysis.analyze(name, device, marked.get(name) else [], settings_of(options)))
  }

  settings = settings_of(options)
  var results = devices.map((name, device) => {
    analysis.analyze(name, device, marked.get(name) else [], settings)
  })

  results.sort_by(result => result.device[..])
  results
}

fn analyze_files(options: Options) -> List<Analysis> {
  devices =
    parse_file("log", whole_lines(read_file(options.log.path())), text => input.read_log(text))
  marked = if options.steps is some(file) {
    parse_file("steps", read_file(file.path()), text => input.read_marks(text))
  } else {
    Map<Text, List<Mark>>()
  }

  // One steps file may serve many logs, so this isn't an error. But it may be a typing mistake.
  for name, _ in marked {
    if not devices.has(name) { Log.line("clockdrift: steps: {name} isn't in the log") }
  }

  analyze_devices(devices, marked, options)
}

fn report_error(exit_code: u8, message: Str) -> u8 {
  io.report(exit_code, "clockdrift: {system.unquoted_line(message)}")
}

// However the log got here, part of a line is never taken for a row.
claim before input.read_log(text) { text.is_empty() or text.bytes.last() == '\n' }

// And nothing is left out of what was read, except by the function that warns of it.
claim before input.read_log(text) {
  any read_file(_) returned bytes {
    any whole_lines(log) returned whole { log == bytes and text.bytes == whole }
  }
}

fn main() -> u8 {
  options = cli.read<Options>(program, reject_repeats: true) catch e { return cli.report(e) }
  results = analyze_files(options) catch e { return report_error(exit_bad_input, e.message) }
  var output = report.render(results), is_complete = results.all(result => result.is_fitted())
  if options.at is some(time) {
    offsets = results.map(result => {
      DeviceOffset { device: result.device, offset: result.offset_at(time.nanos) }
    })

    output.add("\n{report.render_offsets(time.nanos, offsets)}")
    if offsets.any(one => one.offset is none) { is_complete = false }
  }

  io.with_stdout(add => add(output)) catch e {
    return report_error(exit_output_lost, "the output is incomplete: {e.text()}")
  }

  if is_complete { 0 } else { exit_refused }
}
