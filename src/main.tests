// These tests run the real main on a simulated machine. So do those in command/, a file for each
// subject, which share the logs and helpers here.
import server/scenarios { CommandResult, run_command, start_command, write_file }
import ./exchange { Exchange }
import ./seconds

pub const header = "device,t1,t2,t3,t4\n"

// The pump is 2 s ahead at first and gains 50 ppm. Each trip takes 10 ms.
pub const steady_log = """
  device,t1,t2,t3,t4
  pump,1001.990000,1000.000000,1000.000000,1002.010000
  pump,2002.040000,2000.000000,2000.000000,2002.060000
  pump,3002.090000,3000.000000,3000.000000,3002.110000

  """

const steady_report = """
  device  from    to  exchanges  offset_ms     ±ms  drift_ppm    ±ppm  best_rtt_ms
  pump    1000  3000          3  +2100.000  10.002    +50.000  10.002       20.000

  """

// The fan jumps 5 s forward between 2000 and 3000.
pub const stepped_log = """
  device,t1,t2,t3,t4
  valve,999.490,1000.000,1000.000,999.510
  fan,999.990,1000.000,1000.000,1000.010
  fan,1999.990,2000.000,2000.000,2000.010
  fan,3004.990,3000.000,3000.000,3005.010
  fan,4004.990,4000.000,4000.000,4005.010

  """

// The clock gains 18 ppm for 2000 s, and then 22 ppm. Each trip takes 0.2 ms.
pub const warming_log = """
  device,t1,t2,t3,t4
  a,999.999801,1000.000001,1000.000101,1000.000301
  a,2000.017801,2000.000001,2000.000101,2000.018301
  a,3000.035801,3000.000001,3000.000101,3000.036301
  a,4000.057801,4000.000001,4000.000101,4000.058301
  a,5000.079801,5000.000001,5000.000101,5000.080301

  """

pub fn with_tool(scene: fn()) {
  files = [("steady.csv", steady_log), ("stepped.csv", stepped_log)]
  scenarios.run(main, autostart: false, files: files.map(x => (x.0, x.1.bytes)), scene)
}

// Gives the log on standard input, with a steps file that has these rows.
pub fn run_with_steps(
  log: Str,
  steps: Str,
  options: Str = "",
  columns: Str = "device,from,to",
) -> CommandResult {
  write_file("steps.csv", "{columns}\n{steps}")
  run_command("- --steps steps.csv {options}", input: log)
}

pub fn bad_input(message: Str) -> CommandResult {
  CommandResult { exit_code: 2, stderr: "clockdrift: {message}\n" }
}

test "a log is read from a file or from standard input" with scenarios {
  with_tool(() => {
    expect run_command("steady.csv") == CommandResult { stdout: steady_report }
    expect run_command("-", input: steady_log) == run_command("steady.csv")
  })
}

test "a second steps file is refused, so that neither is ignored" with scenarios {
  log = """
    device,t1,t2,t3,t4
    a,999.990,1000.000,1000.000,1000.010
    a,2000.290,2000.000,2000.000,2000.310

    """
  with_tool(() => {
    write_file("first.csv", "device,from,to\na,1500,\n")
    write_file("second.csv", "device,from,to\na,5000,\n")
    result = run_command("- --steps first.csv --steps second.csv --at 1400", input: log)
    expect result.exit_code == 2 and result.stdout == ""
    expect result.stderr.starts_with("clockdrift: --steps was given twice")
  })
}

test "a repeated option is refused, even with the same value" with scenarios {
  option = each("--steps", "--max-drift", "--wander", "--tolerance", "--at")
  with_tool(() => {
    result = run_command("{option} 100 steady.csv {option}{each(" 100", "=100", " 200")}")
    expect result.exit_code == 2 and result.stdout == ""
    expect result.stderr.starts_with("clockdrift: {option} was given twice")
  })
}

test "devices are in byte order, from their first t2 to their last t3" with scenarios {
  log = """
    device,t1,t2,t3,t4
    b,1,1,2,2.0000019
    B,1,1,2,2.0000019
    c,1,1,2,2.0000019

    """
  stdout = """
    device  from  to  exchanges  offset_ms       ±ms  drift_ppm  ±ppm  best_rtt_ms
    B          1   2          1     +0.001  1001.002    unknown     -        0.001
    b          1   2          1     +0.001  1001.002    unknown     -        0.001
    c          1   2          1     +0.001  1001.002    unknown     -        0.001

    """
  with_tool(() => { expect run_with_steps(log, "") == CommandResult { stdout } })
}

test "a reader that goes away ends the tool with 141" with scenarios {
  with_tool(() => {
    process = start_command("steady.csv")
    process.close_output()
    expect process.wait_for_exit(1m) == 141
  })
}

// Every result is laid out too, so that a panic anywhere fails the test.
fn report_of(log: Str, marked: [Mark], settings: analysis.Settings) -> Text? {
  devices = input.read_log(log) catch _ { return none }
  report.render(devices.map((name, device) => analysis.analyze(name, device, marked, settings)))
}

test "a damaged log is either reported on or refused" (position: u16, new_byte: u8?) {
  var log = copy stepped_log.bytes
  at = Int(position) % log.size
  if new_byte is some(byte) { log[at] = byte } else { log.truncate(at) }
  text = log.utf8() else return
  settings = analysis.Settings { max_drift: 500 * envelope.ppm, tolerance: none }
  if report_of(text, [], settings) is some(output) { expect output.starts_with("device") }
}

test "any timestamps, marks and limits get a report" (
  exchanges: List<Exchange>,
  marked: List<Mark>,
  settings: analysis.Settings,
) {
  rows = exchanges.map(one => {
    times = [one.device_send, one.reference_receive, one.reference_send, one.device_receive]
    "a,{times.map(time => seconds.format(time)).join(",")}\n"
  })

  output = report_of("{header}{rows.join("")}", marked, settings)
  expect (output is none) == exchanges.is_empty()
}

test "any timestamps, marks and limits get an offset or none, at any time" (
  exchanges: List<Exchange>,
  marked: List<Mark>,
  settings: analysis.Settings,
  time: Int,
) {
  if exchanges.is_empty() { return }
  device = Device { exchanges: exchanges.sorted_by(one => one.reference_receive) }
  result = analysis.analyze("a", device, marked, settings)
  for at in [time, Int.min_value(), Int.max_value()] {
    offset = result.offset_at(at)
    if marked.is_empty() { expect (offset is not none) == result.is_fitted() }
    expect report.render_offsets(at, [DeviceOffset { device: "a", offset }]).lines().size == 2
  }
}
