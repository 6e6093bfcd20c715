// What the command does with a steps file.
import server/scenarios { CommandResult, run_command }
import ../main { bad_input, header, run_with_steps, stepped_log, with_tool }

test "a marked step splits the fit" with scenarios {
  stdout = """
    device  from    to  exchanges  offset_ms     ±ms  drift_ppm    ±ppm  best_rtt_ms
    fan     1000  2000          2      0.000  12.000      0.000  24.000       20.000
    fan     3000  4000          2  +5000.000  12.000      0.000  24.000       20.000
    valve   1000  1000          1   -500.000  12.000    unknown       -       20.000

    """
  with_tool(() => {
    expect run_with_steps(stepped_log, "fan,2500,") == CommandResult { stdout }

    // The same steps file works for a log that's in a file.
    expect run_command("stepped.csv --steps steps.csv") == CommandResult { stdout }
  })
}

test "the row that a refusal suggests resolves it" with scenarios {
  with_tool(() => {
    result = run_with_steps(stepped_log, each("fan,1999.476261,3000.523739", "fan,2000,3000"))
    expect result.exit_code == 0
    expect result.stdout.ends_with("\nfan: left out 2 exchanges that may overlap a marked step\n")
  })
}

test "a suggested row marks its device, even if the name needs quotes" with scenarios {
  log = stepped_log.replace("fan", `"Fan, ""B"""`)
  with_tool(() => {
    (_, some(rest)) = run_with_steps(log, "").stdout.cut_text("--steps file: ") else panic("no row")
    result = run_with_steps(log, rest.cut('\n').0)
    expect result.exit_code == 0 and result.stderr == ""
  })
}

test "a mark in the wrong place or on the wrong device doesn't excuse a step" with scenarios {
  with_tool(() => {
    (row, from) = each(("fan,1500,", "1994.998"), ("valve,2500,", "1999.476261"))
    result = run_with_steps(stepped_log, row)
    expect result.exit_code == 1 and result.stdout.contains("fan: unmarked step between {from} and")
    expect run_with_steps(stepped_log, "fam,2500,").stderr
      == "clockdrift: steps: fam isn't in the log\n"
  })
}

test "marks that leave a device nothing to fit exit with 1, and bad ones with 2" with scenarios {
  with_tool(() => {
    result = run_with_steps(stepped_log, "fan,0,9000")
    expect result.exit_code == 1 and result.stdout.ends_with("which leaves nothing to fit\n")
    expect run_with_steps(stepped_log, ",1,2") == bad_input("steps: line 2: the device has no name")
  })
}

test "rounding doesn't put an exchange on the wrong side of a mark" with scenarios {
  // The second exchange came at 20.0007, just after the step.
  log = """
    device,t1,t2,t3,t4
    a,10.000,10.000,10.000,10.000
    a,25.000,20.000,20.000,25.000
    a,35.000,30.000,30.000,35.000

    """
  stdout = """
    device  from  to  exchanges  offset_ms    ±ms  drift_ppm  ±ppm  best_rtt_ms
    a         10  10          1      0.000  2.000    unknown     -        0.000
    a         30  30          1  +5000.000  2.000    unknown     -        0.000

    a: left out 1 exchange that may overlap a marked step

    """
  with_tool(() => {
    expect run_with_steps(log, "a,20.0004,") == CommandResult { stdout }
  })
}

test "a request that was traveling when the clock went back isn't fitted" with scenarios {
  // The last request took 500 ms, and the clock went back 508 ms meanwhile.
  log = """
    device,t1,t2,t3,t4
    a,99.990000,100,100.000000,100.010
    a,199.990,200,200,200.010
    a,299.500,300,300,299.502

    """
  stdout = """
    device  from   to  exchanges  offset_ms     ±ms  drift_ppm     ±ppm  best_rtt_ms
    a        100  200          2      0.000  10.002      0.000  200.040       20.000

    a: left out 1 exchange that may overlap a marked step

    """
  with_tool(() => {
    expect run_with_steps(log, "a,299.7,") == CommandResult { stdout }
  })
}

test "a request that a step back caught isn't fitted, even if another exchange overtook it"
    with scenarios {
  // The last request left at 99, and the clock went back 1405 ms at 100. It's the only exchange
  // after the mark, so nothing clears the one at 99.5 either.
  log = """
    device,t1,t2,t3,t4
    a,89.990000,90.000000,90,90.010
    a,99.490,99.5,99.5,99.510
    a,99.000,100.4,100.4,99.005

    """
  stdout = """
    device  from  to  exchanges  offset_ms     ±ms  drift_ppm  ±ppm  best_rtt_ms
    a         90  90          1      0.000  10.002    unknown     -       20.000

    a: left out 2 exchanges that may overlap a marked step

    """
  with_tool(() => {
    expect run_with_steps(log, "a,100,") == CommandResult { stdout }
  })
}

// The last request left at 300 and took 8 s. The clock went back 8.98 s at 301, which hides that.
const hidden_trip = """
  device,t1,t2,t3,t4
  a,99.990,100.000,100.000,100.010
  a,199.990,200.000,200.000,200.010
  a,300.000,308.000,308.000,300.020

  """

test "a fit doesn't cross a mark that's given twice" with scenarios {
  stdout = """
    device  from   to  exchanges  offset_ms     ±ms  drift_ppm     ±ppm  best_rtt_ms
    a        100  200          2      0.000  12.000      0.000  240.000       20.000

    a: left out 1 exchange that may overlap a marked step

    device   at  offset_ms  ±ms
    a       308    unknown    -

    """
  with_tool(() => {
    steps = each("a,301,", "a,301,\na,301,", "a,300.5,301.5\na,301,")
    expect run_with_steps(hidden_trip, steps, "--at 308") == CommandResult { exit_code: 1, stdout }
  })
}

test "marks that overlap lose no good exchange" with scenarios {
  log = """
    device,t1,t2,t3,t4
    a,99.990,100.000,100.000,100.010
    a,199.990,200.000,200.000,200.010
    a,302.990,302.000,302.000,303.010
    a,304.990,304.000,304.000,305.010

    """
  stdout = """
    device  from   to  exchanges  offset_ms     ±ms  drift_ppm     ±ppm  best_rtt_ms
    a        100  200          2      0.000  12.000      0.000  240.000       20.000
    a        302  304          2  +1000.000  12.000      0.000  500.000       20.000

    a: from 302 to 304 the drift may be over 500 ppm (--max-drift), which the ± doesn't cover

    device   at  offset_ms     ±ms
    a       304  +1000.000  12.000

    """
  with_tool(() => {
    expect run_with_steps(log, "a,300,300.5\na,299.5,300\na,300.2,", "--at 304")
      == CommandResult { stdout }
  })
}

test "two marks that are close together give no false step" with scenarios {
  log = hidden_trip + "a,391.010,400.000,400.000,391.030\na,491.010,500.000,500.000,491.030\n"
  stdout = """
    device  from   to  exchanges  offset_ms     ±ms  drift_ppm     ±ppm  best_rtt_ms
    a        100  200          2      0.000  12.000      0.000  240.000       20.000
    a        400  500          2  -8980.000  12.000      0.000  240.000       20.000

    a: left out 1 exchange that may overlap a marked step

    """
  with_tool(() => {
    expect run_with_steps(log, "a,301,\na,301.2,") == CommandResult { stdout }
  })
}

test "a distant mark doesn't hide a step back" with scenarios {
  // Each clock goes back an hour, a in its last exchange and b in its first.
  log = """
    device,t1,t2,t3,t4
    a,99.990,100.000,100.000,100.010
    a,199.990,200.000,200.000,200.010
    a,1000.990,1000.000,1000.000,1001.010
    a,2000.990,2000.000,2000.000,2001.010
    a,3000.990,3000.000,3000.000,-598.990
    b,3699.990,100.000,100.000,100.010
    b,199.990,200.000,200.000,200.010
    b,299.990,300.000,300.000,300.010

    """
  stdout = """
    device  from    to  exchanges  offset_ms     ±ms  drift_ppm     ±ppm  best_rtt_ms
    a        100   200          2      0.000  12.000      0.000  240.000       20.000
    a       1000  3000          3    refused       -          -        -            -
    b        100   300          3    refused       -          -        -            -

    a: unmarked step between 2999.476261 and 3005.002, during the exchange at 3000 (line 6)
      To mark it, add this row to the --steps file: a,2999.476261,3005.002
      Network delay can't explain this. If the clock didn't jump, its drift is over 500 ppm
      (--max-drift), or it strayed over 2 ms from a steady drift (--tolerance).

    b: unmarked step between 94.998 and 100.073964, during the exchange at 100 (line 7)
      To mark it, add this row to the --steps file: b,94.998,100.073964
      Network delay can't explain this. If the clock didn't jump, its drift is over 500 ppm
      (--max-drift), or it strayed over 2 ms from a steady drift (--tolerance).

    device    at  offset_ms  ±ms
    a       3001    unknown    -
    b       3001    unknown    -

    """
  with_tool(() => {
    expect run_with_steps(log, "a,500,\nb,3500,", "--at 3001")
      == CommandResult { exit_code: 1, stdout }
  })
}

test "a marked step back in a trip of over 5 s is refused until the mark is widened"
    with scenarios {
  // The last reply took 8 s, and the clock went back a minute at 307.
  log = "{header}a,199.990,200.000,200.000,200.010\na,299.990,300.000,300.000,248.000\n"
  with_tool(() => {
    expect run_with_steps(log, "a,307,").stdout.contains("during the exchange at 300 (line 3)")
    expect run_with_steps(log, "a,305,307").exit_code == 0
  })
}

test "a mark applies only to the device with exactly its name" with scenarios {
  log = """
    device,t1,t2,t3,t4
    a,99.990,100.000,100.000,100.010
    a,199.990,200.000,200.000,200.010
    b,100.990,100.000,100.000,101.010
    b,200.990,200.000,200.000,201.010

    """
  stdout = """
    device  from   to  exchanges  offset_ms     ±ms  drift_ppm     ±ppm  best_rtt_ms
    b        100  200          2  +1000.000  12.000      0.000  240.000       20.000

    a: left out 2 exchanges that may overlap a marked step, which leaves nothing to fit

    device   at  offset_ms     ±ms
    a       300    unknown       -
    b       300  +1000.000  36.000

    """
  stderr = "clockdrift: steps: B isn't in the log\n"
  with_tool(() => {
    expect run_with_steps(log, "a,50,250\nB,150,\n", "--at 300")
      == CommandResult { exit_code: 1, stdout, stderr }
  })
}
