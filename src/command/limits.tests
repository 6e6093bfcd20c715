// What --tolerance and --max-drift allow, and the remark on the drift limit.
import server/scenarios { CommandResult, run_command }
import ../main { header, run_with_steps, with_tool }

test "the limits can be changed" with scenarios {
  with_tool(() => {
    expect run_command("steady.csv --max-drift 39.9").stdout.contains("over 39.9 ppm")
    expect run_command("steady.csv --max-drift 40").exit_code == 0
    expect run_command("steady.csv --tolerance 1.5").stdout.contains("+2100.000  13.000")
    expect run_command("steady.csv --tolerance=-1").exit_code == 2
    expect run_command("steady.csv --max-drift 1000001").exit_code == 2
  })
}

test "rounded timestamps on a fast network aren't called a step" with scenarios {
  // The offset is a steady half a millisecond, which rounds either way.
  log = "{header}a,1.000,1.000,1.000,1.000\na,2.001,2.000,2.000,2.001\na,3,3,3,3\n"
  with_tool(() => {
    expect run_command("-", input: log).exit_code == 0
    expect run_command("- --tolerance 0", input: log).exit_code == 1
  })
}

test "a reference in whole seconds leaves the truth within the uncertainty" with scenarios {
  // The device was right at 20, and gains 500 ppm. The request arrived at 20.99991.
  log = "{header}a,21.000400,20,20,21.000420\n"
  stdout = """
    device  from  to  exchanges  offset_ms       ±ms  drift_ppm  ±ppm  best_rtt_ms
    a         20  20          1  +1000.410  1000.511    unknown     -        0.020

    """
  with_tool(() => {
    expect run_command("-", input: log) == CommandResult { stdout }
  })
}

test "a clock that wanders within --tolerance is within the uncertainty" with scenarios {
  // Each trip takes 1 ms. The clock is 50 ms ahead, then 50 ms behind, and then 50 ms ahead again.
  log = """
    device,t1,t2,t3,t4
    a,1000.049,1000,1000,1000.051
    a,1999.949,2000,2000,1999.951
    a,3000.049,3000,3000,3000.051

    """
  with_tool(() => {
    expect run_command("- --tolerance 50", input: log).stdout.contains(" 3      0.000  53.000 ")
  })
}

test "a short log of a clock that's over the drift limit gets a remark" with scenarios {
  // The clock gains 520 ppm.
  log = """
    device,t1,t2,t3,t4
    a,1000.000000,1000.010000,1000.011000,1000.021011
    a,1064.033280,1064.010000,1064.011000,1064.054291
    a,1128.066560,1128.010000,1128.011000,1128.087571
    a,1192.099840,1192.010000,1192.011000,1192.120851
    a,1256.133120,1256.010000,1256.011000,1256.154131
    a,1320.166400,1320.010000,1320.011000,1320.187411
    a,1384.199680,1384.010000,1384.011000,1384.220691
    a,1448.232960,1448.010000,1448.011000,1448.253971
    a,1512.266240,1512.010000,1512.011000,1512.287251
    a,1576.299520,1576.010000,1576.011000,1576.320531

    """
  at_limit = """
    device     from        to  exchanges  offset_ms     ±ms  drift_ppm    ±ppm  best_rtt_ms
    a       1000.01  1576.011         10   +293.766  10.006   +500.000  14.748       20.011

    a: from 1000.01 to 1576.011 the drift may be over 500 ppm (--max-drift), which the ± doesn't cover

    """
  within_limit = """
    device     from        to  exchanges  offset_ms     ±ms  drift_ppm    ±ppm  best_rtt_ms
    a       1000.01  1576.011         10   +299.526  10.008   +520.000  34.748       20.011

    """
  with_tool(() => {
    expect run_command("-", input: log) == CommandResult { stdout: at_limit }
    expect run_command("- --max-drift 600", input: log) == CommandResult { stdout: within_limit }
  })
}

test "the drift limit's remark comes after refusals, and before the count left out" with scenarios {
  log = """
    device,t1,t2,t3,t4
    a,1000.000,1000.010,1000.011,1000.021
    a,1010.000,1010.010,1010.011,1010.021
    a,1500.000,1500.010,1500.011,1500.021
    a,2001.000,2000.010,2000.011,2001.021
    a,3004.000,3000.010,3000.011,3004.021
    b,1000.000,1000.010,1000.011,1000.021
    c,1000.000,1000.010,1000.011,1000.021
    c,1999.910,2000.010,2000.011,1999.931

    """
  stdout = """
    device     from        to  exchanges  offset_ms     ±ms  drift_ppm     ±ppm  best_rtt_ms
    a       1000.01  1010.011          2      0.000  12.001      0.000  100.500       20.000
    a       2000.01  3000.011          2    refused       -          -        -            -
    b       1000.01  1000.011          1      0.000  12.001    unknown        -       20.000
    c       1000.01  2000.011          2    -90.000  12.001    -90.000   24.001       20.000

    a: unmarked step between 1995.008 and 3005.013 (lines 5 and 6)
      To mark it, add this row to the --steps file: a,1995.008,3005.013
      Network delay can't explain this. If the clock didn't jump, its drift is over 100.5 ppm
      (--max-drift), or it strayed over 2 ms from a steady drift (--tolerance).
    a: from 1000.01 to 1010.011 the drift may be over 100.5 ppm (--max-drift), which the ± doesn't cover
    a: left out 1 exchange that may overlap a marked step

    c: from 1000.01 to 2000.011 the drift may be over 100.5 ppm (--max-drift), which the ± doesn't cover

    """
  with_tool(() => {
    expect run_with_steps(log, "a,1499,1501\n", "--max-drift 100.5")
      == CommandResult { exit_code: 1, stdout }
  })
}
