// How the command reads its files: columns, names, and logs that are cut off.
import server/scenarios { CommandResult, run_command, write_file }
import ../main { bad_input, header, run_with_steps, stepped_log, with_tool }

test "a log that can't be read exits with 2" with scenarios {
  with_tool(() => {
    expect run_command("x") == bad_input("\"x\": no such file or folder")
    expect run_command("-", input: "{header},1,2,3,4\n")
      == bad_input("log: line 2: the device has no name")
    write_file("binary", [0xff, '\n'])
    expect run_command("binary") == bad_input("log: it isn't UTF-8 text")
  })
}

test "ignored columns may share a name, and a quoted cell may have spaces around it"
    with scenarios {
  log = """
    device,t1,t2,t3,t4,note,note,Note
    "a" ,99.990,100.000,100.000,100.010, "x, y" ,y,z
     "a",\t"199.990"\t,200.000,200.000,200.010,x,y,z
    a,1000.990,1000.000,1000.000,1001.010,,,
    a,2000.990,2000.000,2000.000,2001.010,,,

    """
  stdout = """
    device  from    to  exchanges  offset_ms     ±ms  drift_ppm     ±ppm  best_rtt_ms
    a        100   200          2      0.000  12.000      0.000  240.000       20.000
    a       1000  2000          2  +1000.000  12.000      0.000   24.000       20.000

    """
  with_tool(() => {
    steps = " \"a\" , \"500\" ,,x,y\n"
    expect run_with_steps(log, steps, columns: "device,from,to,why,why") == CommandResult { stdout }
  })
}

test "a column that's read may not be repeated" with scenarios {
  log = "device,t1,t2,t3,t4,T4\na,99.990,100.000,100.000,100.010,105.010\n"
  with_tool(() => {
    expect run_command("-", input: log)
      == bad_input("log: two columns have the same name, on line 1")
  })
}

fn bad_name(role: Str, line: Int) -> CommandResult {
  bad_input("{role}: line {line}: the device's name has a character that can't be printed")
}

test "a name with a control character is a bad row, in the log or the steps file" with scenarios {
  first = "{header}pump,1000.000,1000.010,1000.011,1000.021\n"
  times = "2000.000,2000.010,2000.011,2000.021\n"
  with_tool(() => {
    expect run_with_steps("{first}pu\tmp,{times}", "") == bad_name("log", 3)
    expect run_with_steps("{first}pump,{times}", "pu\u{1b}mp,1500,\n") == bad_name("steps", 2)
  })
}

test "a device's name can't send commands to the terminal" with scenarios {
  with_tool(() => {
    result = run_command("-", input: stepped_log.replace("fan", "f\u{1b}[2Jan"))
    expect result == bad_name("log", 3)
  })
}

fn cut_off_warning(line: Int) -> Text {
  "clockdrift: log: line {line} has no line ending, so it was left out\n"
}

test "a log that's cut off inside its last number is read without that row" with scenarios {
  // The clock is perfect, and the last t4 was going to be 3000.401.
  log = """
    device,t1,t2,t3,t4
    a,1000.000,1000.200,1000.201,1000.401
    a,2000.000,2000.200,2000.201,2000.401
    a,3000.000,3000.200,3000.201,3000.2
    """
  stdout = """
    device    from        to  exchanges  offset_ms      ±ms  drift_ppm     ±ppm  best_rtt_ms
    a       1000.2  2000.201          2      0.000  202.001      0.000  404.001      400.000

    """
  with_tool(() => {
    write_file("log.csv", log)
    expect run_command("log.csv") == CommandResult { stdout, stderr: cut_off_warning(4) }
  })
}

test "standard input loses a cut-off row, but a steps file needs no last line ending"
    with scenarios {
  log = """
    device,t1,t2,t3,t4
    fan,1000.000,1000.010,1000.011,1000.021
    fan,2000.000,2000.010,2000.011,2000.021
    fan,3005.000,3000.010,3000.011,3005.021
    fan,4005.000,4000.010,4000.011,4005.021
    fan,5005.000,50
    """
  stdout = """
    device     from        to  exchanges  offset_ms     ±ms  drift_ppm    ±ppm  best_rtt_ms
    fan     1000.01  2000.011          2      0.000  12.001      0.000  24.001       20.000
    fan     3000.01  4000.011          2  +5000.000  12.001      0.000  24.001       20.000

    """
  with_tool(() => {
    expect run_with_steps(log.replace("\n", "\r\n"), "fan,2400,2600")
      == CommandResult { stdout, stderr: cut_off_warning(6) }
  })
}

test "a log whose only row has no line ending has no exchanges" with scenarios {
  stderr = cut_off_warning(2) + "clockdrift: log: there are no exchanges\n"
  with_tool(() => {
    expect run_command("-", input: "{header}a,1000.000,1000.010,1000.011,1000.021")
      == CommandResult { exit_code: 2, stderr }
  })
}

// Writes the lines a byte at a time, as a logger might, and runs the command after each byte.
fn expect_answer_for_whole_lines(lines: [Text]) {
  var written = List<u8>(), answer = run_command("-")
  for at, line in lines {
    warned = CommandResult { ..answer, stderr: cut_off_warning(at + 1) + answer.stderr }
    for size in 1..line.size {
      write_file("log.csv", concat([written, line.bytes[..size]]))
      expect run_command("log.csv") == warned
    }

    written.extend(line)
    answer = run_command("-", input: written)
    expect not answer.stderr.contains("line ending")
  }
}

test "wherever a log is cut off, it gets a warning and the answer for its whole lines"
    with scenarios {
  // The answer is by turns no header, no exchanges, a fit, a step and a bad row.
  rows = [
    "\u{feff}device,t1,t2,t3,t4",
    "bomba nº1,9.99,10.00,10.00,10.01",
    "",
    `"風, ""B""",19.99,20,20,20.01`,
    "bomba nº1,29.99,30,30,30.01",
    "bomba nº1,44.99,40,40,45.01",
    "🕑,1,3,2,4",
    "a,1,2,3,4",
  ]

  ending = each("\n", "\r\n")
  with_tool(() => expect_answer_for_whole_lines(rows.map(row => row + ending)))
}

test "a refusal gives the file's own lines and quotes a name, with rows in any order"
    with scenarios {
  log = """
    T4,t3,Device,t2,T1
    205.010,200.000,"Fan, ""B""\",200.000,204.990
    100.010,100.000,ant,100.000,99.990

    100.010,100.000,"Fan, ""B""\",100.000,99.990

    """
  stdout = """
    device    from   to  exchanges  offset_ms     ±ms  drift_ppm  ±ppm  best_rtt_ms
    Fan, "B"   100  200          2    refused       -          -     -            -
    ant        100  100          1      0.000  12.000    unknown     -       20.000

    Fan, "B": unmarked step between 94.998 and 205.002 (lines 5 and 2)
      To mark it, add this row to the --steps file: "Fan, ""B""\",94.998,205.002
      Network delay can't explain this. If the clock didn't jump, its drift is over 500 ppm
      (--max-drift), or it strayed over 2 ms from a steady drift (--tolerance).

    """
  with_tool(() => {
    expect run_command("-", input: log) == CommandResult { exit_code: 1, stdout }
  })
}

test "a reply before its receipt refuses the log" with scenarios {
  log = """
    device,t1,t2,t3,t4
    a,99.990,100.000,100.000,100.010
    a,199.990,200.001,200.000,200.010

    """
  with_tool(() => {
    expect run_command("-", input: log)
      == bad_input("log: line 3: the reference replies (t3) before it receives (t2)")
  })
}
