// How the command refuses an unmarked step, and the interval that it names.
import server/scenarios { CommandResult, run_command }
import ../main { header, run_with_steps, stepped_log, with_tool }

test "an unmarked step is refused and named, and other devices are still fitted" with scenarios {
  stdout = """
    device  from    to  exchanges  offset_ms     ±ms  drift_ppm  ±ppm  best_rtt_ms
    fan     1000  4000          4    refused       -          -     -            -
    valve   1000  1000          1   -500.000  12.000    unknown     -       20.000

    fan: unmarked step between 1999.476261 and 3000.523739 (lines 4 and 5)
      To mark it, add this row to the --steps file: fan,1999.476261,3000.523739
      Network delay can't explain this. If the clock didn't jump, its drift is over 500 ppm
      (--max-drift), or it strayed over 2 ms from a steady drift (--tolerance).

    """
  with_tool(() => {
    expect run_command("stepped.csv") == CommandResult { exit_code: 1, stdout }
  })
}

test "a refusal narrows a small step, and names a step inside an exchange" with scenarios {
  with_tool(() => {
    small = stepped_log.replace("04.990", "00.090").replace("05.010", "00.110")
    expect run_command("-", input: small).stdout.contains("""
      fan: unmarked step between 994.998 and 3000.523739 (lines 3 and 5)
        Most likely between 1999.476261 and 3000.523739 (lines 4 and 5).
      """)
    expect run_command("-", input: "{header}fan,50,7,7,20\n").stdout
      .contains("fan: unmarked step between 0 and 14, during the exchange at 7 (line 2)\n")
  })
}

test "the named interval holds a step that came while a request was traveling" with scenarios {
  // The third request left at 299.5, and the clock went back 600 ms at 299.7.
  log = """
    device,t1,t2,t3,t4
    a,99.990,100.000,100.000,100.010
    a,199.990,200,200,200.010
    a,299.500,300,300,299.410
    a,399.390,400,400,399.410

    """
  with_tool(() => {
    expect run_with_steps(log, "").stdout
      .contains("a: unmarked step between 299.436281 and 300.073964,")
  })
}

test "the named interval holds a step during a reply that another exchange overtook"
    with scenarios {
  // The second reply arrived at 102, and the clock went back 3 s at 101.5.
  log = """
    device,t1,t2,t3,t4
    a,79.990,80.000,80.000,80.010
    a,99.990,100,100,99.000
    a,100.490,100.5,100.5,100.510

    """
  with_tool(() => {
    expect run_with_steps(log, "").stdout.contains(" and 105.002, during the exchange")
  })
}

test "a jump forward during an exchange is named between its neighbors" with scenarios {
  // The device started from zero, and was set to the right date while it waited for a reply.
  log = """
    device,t1,t2,t3,t4
    a,59.990,1700000060.000,1700000060.000,60.010
    a,119.990,1700000120,1700000120,120.010
    a,179.990,1700000180,1700000180,1700000180.010
    a,1700000239.990,1700000240,1700000240,1700000240.010
    a,1700000299.990,1700000300,1700000300,1700000300.010

    """
  with_tool(() => {
    expect run_with_steps(log, "").stdout.contains("file: a,1700000119.946026,1700000240.053974\n")
  })
}
