// These tests run the real main on a simulated machine.
import server/scenarios { CommandResult, run_command, start_command, write_file }

// The device is 2 s ahead at first and gains 50 ppm. Each trip takes 10 ms.
const steady_log = """
  device,t1,t2,t3,t4
  pump,1001.990000,1000.000000,1000.000000,1002.010000
  pump,2002.040000,2000.000000,2000.000000,2002.060000
  pump,3002.090000,3000.000000,3000.000000,3002.110000
  """

fn with_tool(scene: fn()) {
  scenarios.run(main, autostart: false, files: [("steady.csv", steady_log)], scene)
}

fn bad_input(message: Str) -> CommandResult {
  CommandResult { exit_code: 2, stderr: "clockdrift: {message}\n" }
}

test "a log is read from a file or from standard input" with scenarios {
  with_tool(() => {
    expect run_command("steady.csv") == CommandResult { stdout: "pump: 3\n" }
    expect run_command("-", input: steady_log) == run_command("steady.csv")
  })
}

test "a log that can't be read exits with 2" with scenarios {
  with_tool(() => {
    expect run_command("x") == bad_input("\"x\": no such file or folder")
    expect run_command("-", input: "device,t1,t2,t3,t4\n,1,2,3,4")
      == bad_input("log: line 2: the device has no name")
    write_file("binary", [0xff])
    expect run_command("binary") == bad_input("log: it isn't UTF-8 text")
  })
}

test "a reader that goes away ends the tool with 141" with scenarios {
  with_tool(() => {
    process = start_command("steady.csv")
    process.close_output()
    expect process.wait_for_exit(1m) == 141
  })
}
