// What --wander allows, and the wander that a refusal asks for.
import server/scenarios { CommandResult, run_command }
import ../main { run_with_steps, warming_log, with_tool }

test "a clock whose drift changes is fitted with --wander" with scenarios {
  stdout = """
    device         from           to  exchanges  offset_ms    ±ms  drift_ppm   ±ppm  best_rtt_ms
    a       1000.000001  5000.000101          5    +80.000  0.202    +20.000  2.202        0.400

    """
  with_tool(() => {
    expect run_command("- --wander 2", input: warming_log) == CommandResult { stdout }
  })
}

test "each stretch has its own central drift, and --tolerance still adds to the ±" with scenarios {
  later = """
    a,6000.499801,6000.000001,6000.000101,6000.500301
    a,7000.471801,7000.000001,7000.000101,7000.472301
    a,8000.439801,8000.000001,8000.000101,8000.440301

    """
  stdout = """
    device         from           to  exchanges  offset_ms    ±ms  drift_ppm   ±ppm  best_rtt_ms
    a       1000.000001  5000.000101          5    +80.000  0.300    +20.000  3.250        0.400
    a       6000.000001  8000.000101          3   +440.000  0.301    -30.000  3.501        0.400

    """
  with_tool(() => {
    options = "--wander 2.5 --tolerance 0.05"
    expect run_with_steps(warming_log + later, "a,5500,\n", options) == CommandResult { stdout }
  })
}

test "a drift can't wander past --max-drift, and gets the remark if it may reach it"
    with scenarios {
  others = """
    b,999.999801,1000.000001,1000.000101,1000.000301
    b,1999.981801,2000.000001,2000.000101,1999.982301
    b,2999.963801,3000.000001,3000.000101,2999.964301
    c,999.999801,1000.000001,1000.000101,1000.000301
    c,2000.009801,2000.000001,2000.000101,2000.010301
    c,3000.019801,3000.000001,3000.000101,3000.020301

    """
  stdout = """
    device         from           to  exchanges  offset_ms    ±ms  drift_ppm   ±ppm  best_rtt_ms
    a       1000.000001  5000.000101          5    refused      -          -      -            -
    b       1000.000001  3000.000101          3    -36.000  0.203    -18.000  6.203        0.400
    c       1000.000001  3000.000101          3    +20.000  0.202    +10.000  6.202        0.400

    a: unmarked step between 2999.996597 and 5005.000103 (lines 4 and 6)
      To mark it, add this row to the --steps file: a,2999.996597,5005.000103
      Network delay can't explain this. If the clock didn't jump, its drift is over 21 ppm
      (--max-drift), or it strayed over 0.002 ms from a steady drift (--tolerance).

    b: from 1000.000001 to 3000.000101 the drift may be over 21 ppm (--max-drift), which the ± doesn't cover

    """
  with_tool(() => {
    expect run_command("- --wander 3 --max-drift 21", input: warming_log + others)
      == CommandResult { exit_code: 1, stdout }
  })
}

test "a delayed last reply moves the offset only within what the others allow" with scenarios {
  log = """
    device,t1,t2,t3,t4
    a,999.999801,1000.000001,1000.000101,1000.000301
    a,1064.001081,1064.000001,1064.000101,1064.001581
    a,1128.002361,1128.000001,1128.000101,1128.002861
    a,1192.003641,1192.000001,1192.000101,1192.004141
    a,1256.004921,1256.000001,1256.000101,1259.005421

    """
  stdout = """
    device         from           to  exchanges  offset_ms    ±ms  drift_ppm   ±ppm  best_rtt_ms
    a       1000.000001  1256.000101          5     +5.152  0.433    +20.000  4.105        0.400

    """
  with_tool(() => {
    expect run_command("- --wander 1", input: log) == CommandResult { stdout }
  })
}

test "--wander is read and checked as --max-drift is, and is 0 by default" with scenarios {
  with_tool(() => {
    expect run_command("stepped.csv --wander 0") == run_command("stepped.csv")
    expect run_command("steady.csv --wander 1000000").exit_code == 0
    expect run_command("steady.csv --wander 1000001").stderr.contains("from 0 to 1000000")
    for value in ["1000001", "-1", "0.0000001", "warm"] {
      stderr = run_command("steady.csv --max-drift={value}").stderr
        .replace("clockdrift: --max-drift", "clockdrift: --wander")
      expect run_command("steady.csv --wander={value}") == CommandResult { exit_code: 2, stderr }
    }
  })
}

test "a refusal says how much wander it would take, and that much is enough" with scenarios {
  refused = """
    device         from           to  exchanges  offset_ms  ±ms  drift_ppm  ±ppm  best_rtt_ms
    a       1000.000001  5000.000101          5    refused    -          -     -            -

    a: unmarked step between 1999.517838 and 4000.478266 (lines 3 and 5)
      To mark it, add this row to the --steps file: a,1999.517838,4000.478266
      Network delay can't explain this. If the clock didn't jump, its drift is over 500 ppm
      (--max-drift), or it strayed over 0.002 ms from a steady drift (--tolerance).
    a: from 1000.000001 to 5000.000101 a clock with no step needs --wander 1.799 or more

    """
  fitted = """
    device         from           to  exchanges  offset_ms    ±ms  drift_ppm   ±ppm  best_rtt_ms
    a       1000.000001  5000.000101          5    +79.799  0.200    +20.000  1.800        0.400

    """
  with_tool(() => {
    expect run_command("-", input: warming_log) == CommandResult { exit_code: 1, stdout: refused }
    expect run_command("- --wander 1.799", input: warming_log) == CommandResult { stdout: fitted }

    // With a little less, it takes all five exchanges to show.
    stdout = refused
      .replace("1999.517838", "994.999999")
      .replace("4000.478266", "5005.000103")
      .replace("lines 3 and 5", "lines 2 and 6")
    expect run_command("- --wander 1.798", input: warming_log)
      == CommandResult { exit_code: 1, stdout }
  })
}

test "a 10 ms step shows among the bends, and would take far more wander" with scenarios {
  later = """
    a,5064.081209,5064.000001,5064.000101,5064.081709
    a,5128.082617,5128.000001,5128.000101,5128.083117
    a,5192.094025,5192.000001,5192.000101,5192.094525
    a,5256.095433,5256.000001,5256.000101,5256.095933
    a,5320.096841,5320.000001,5320.000101,5320.097341

    """
  stdout = """
    device         from           to  exchanges  offset_ms  ±ms  drift_ppm  ±ppm  best_rtt_ms
    a       1000.000001  5320.000101         10    refused    -          -     -            -

    a: unmarked step between 5063.96902 and 5192.031082 (lines 7 and 9)
      Most likely between 5127.96902 and 5192.031082 (lines 8 and 9).
      To mark it, add this row to the --steps file: a,5063.96902,5192.031082
      Network delay can't explain this. If the clock didn't jump, its drift is over 500 ppm
      (--max-drift), or it strayed over 0.002 ms from a steady drift (--tolerance).
    a: from 1000.000001 to 5320.000101 a clock with no step needs --wander 76.868 or more

    """
  with_tool(() => {
    expect run_command("- --wander 3", input: warming_log + later)
      == CommandResult { exit_code: 1, stdout }
  })
}

test "a clock that uses all of its wander is fitted, whatever its central drift" with scenarios {
  // The network takes no time, and the drift goes from 1/3 ppm to 4 ppm more.
  log = """
    device,t1,t2,t3,t4
    a,60,60,60,60
    a,120.00002,120,120,120.00002
    a,180.00028,180,180,180.00028

    """
  with_tool(() => {
    expect run_command("- --tolerance 0", input: log).stdout.ends_with("needs --wander 2 or more\n")
    expect run_command("- --tolerance 0 --wander 2", input: log).exit_code == 0
    expect run_command("- --tolerance 0 --wander 1.999999", input: log).exit_code == 1
  })
}

test "each refused stretch that wander would fit gets its line, before the remarks" with scenarios {
  // By stretch, the drift changes by 20 ppm, by too much, not at all and by 5 ppm.
  log = """
    device,t1,t2,t3,t4
    a,1000,1000,1000,1000
    a,1100,1100,1100,1100
    a,1200.002,1200,1200,1200.002
    a,2000,2000,2000,2000
    a,2101,2100,2100,2101
    a,3000,3000,3000,3000
    a,3100.05,3100,3100,3100.05
    a,4000,4000,4000,4000
    a,4100,4100,4100,4100
    a,4200.0005,4200,4200,4200.0005

    """
  with_tool(() => {
    result = run_with_steps(log, "a,1500,\na,2500,\na,3500,\n", "--tolerance 0")
    expect result.stdout.ends_with("""
        (--max-drift), or it strayed over 0 ms from a steady drift (--tolerance).
      a: from 1000 to 1200 a clock with no step needs --wander 10 or more
      a: from 4000 to 4200 a clock with no step needs --wander 2.5 or more
      a: from 3000 to 3100 the drift may be over 500 ppm (--max-drift), which the ± doesn't cover

      """)
  })
}

test "rounding in a clock's favor widens its ± only if it needs that to be fitted" with scenarios {
  // Each drift grows by 4 ppm, a's from 1/3 ppm and b's from 0.
  log = """
    device,t1,t2,t3,t4
    a,60,60,60,60
    a,120.00002,120,120,120.00002
    a,180.00028,180,180,180.00028
    b,60,60,60,60
    b,120,120,120,120
    b,180.00024,180,180,180.00024

    """
  stdout = """
    device  from   to  exchanges  offset_ms    ±ms  drift_ppm   ±ppm  best_rtt_ms
    a         60  180          3     +0.280  0.000     +2.333  2.001        0.000
    b         60  180          3     +0.240  0.000     +2.000  2.000        0.000

    device   at  offset_ms    ±ms
    a       150     +0.150  0.001
    b       150     +0.120  0.000

    """
  with_tool(() => {
    expect run_command("- --tolerance 0 --wander 2 --at 150", input: log)
      == CommandResult { stdout }
  })
}

test "a log that leaves only a drift of exactly 1/3 ppm needs --wander 0.001" with scenarios {
  log = """
    device,t1,t2,t3,t4
    a,60,60,60,60
    a,120.00002,120,120,120.00002

    """
  stdout = """
    device  from   to  exchanges  offset_ms  ±ms  drift_ppm  ±ppm  best_rtt_ms
    a         60  120          2    refused    -          -     -            -

    a: unmarked step between 55 and 125 (lines 2 and 3)
      To mark it, add this row to the --steps file: a,55,125
      Network delay can't explain this. If the clock didn't jump, its drift is over 500 ppm
      (--max-drift), or it strayed over 0 ms from a steady drift (--tolerance).
    a: from 60 to 120 a clock with no step needs --wander 0.001 or more

    """
  with_tool(() => {
    expect run_command("- --tolerance 0", input: log) == CommandResult { exit_code: 1, stdout }
  })
}
