// The second table, which --at adds.
import server/scenarios { CommandResult, run_command }
import ../main { header, run_with_steps, steady_log, warming_log, with_tool }

const pump_log = steady_log + "pump,4002.140000,4000.000000,4000.000000,4002.160000\n"

// The fan loses 10 ppm, and jumps 5 s forward between 2400 and 3400.
const jumping_fan = """
  fan,1399.995000,1400.000000,1400.000000,1400.005000
  fan,2399.985000,2400.000000,2400.000000,2399.995000
  fan,3404.975000,3400.000000,3400.000000,3404.985000
  fan,4404.965000,4400.000000,4400.000000,4404.975000

  """

test "--at adds every device's offset at a time between exchanges" with scenarios {
  fan = """
    fan,1399.995000,1400.000000,1400.000000,1400.005000
    fan,2399.985000,2400.000000,2400.000000,2399.995000
    fan,3399.975000,3400.000000,3400.000000,3399.985000
    fan,4399.965000,4400.000000,4400.000000,4399.975000

    """
  stdout = """
    device  from    to  exchanges  offset_ms     ±ms  drift_ppm   ±ppm  best_rtt_ms
    fan     1400  4400          4    -30.000   5.002    -10.000  3.335       10.000
    pump    1000  4000          4  +2150.000  10.002    +50.000  6.668       20.000

    device        at  offset_ms     ±ms
    fan     2700.005    -13.000   5.003
    pump    2700.005  +2085.000  10.003

    """
  with_tool(() => {
    expect run_command("- --at 2700.005", input: pump_log + fan) == CommandResult { stdout }
  })
}

test "--at may be after a device's last exchange, or before its first" with scenarios {
  valve = """
    valve,5999.498000,6000.000000,6000.000000,5999.502000
    valve,6999.518000,7000.000000,7000.000000,6999.522000
    valve,7999.538000,8000.000000,8000.000000,7999.542000

    """
  stdout = """
    device  from    to  exchanges  offset_ms     ±ms  drift_ppm   ±ppm  best_rtt_ms
    pump    1000  4000          4  +2150.000  10.002    +50.000  6.668       20.000
    valve   6000  8000          3   -460.000   2.002    +20.000  2.002        4.000

    device        at  offset_ms     ±ms
    pump    5000.005  +2200.000  16.671
    valve   5000.005   -520.000   4.005

    """
  with_tool(() => {
    expect run_command("- --at 5000.005", input: pump_log + valve) == CommandResult { stdout }
  })
}

test "--at follows a wandering clock's bends" with scenarios {
  stdout = """
    device         from           to  exchanges  offset_ms    ±ms  drift_ppm   ±ppm  best_rtt_ms
    gate    1000.000001  5000.000101          5    +80.000  0.202    +20.000  2.202        0.400

    device       at  offset_ms    ±ms
    gate    3250.01    +41.500  0.354

    """
  with_tool(() => {
    expect run_command("- --wander 2 --at 3250.01", input: warming_log.replace("\na,", "\ngate,"))
      == CommandResult { stdout }
  })
}

test "--at a row's `to` gives that row's figures" with scenarios {
  stdout = """
    device  from    to  exchanges  offset_ms     ±ms  drift_ppm   ±ppm  best_rtt_ms
    pump    1000  4000          4  +2150.000  10.002    +50.000  6.668       20.000

    device    at  offset_ms     ±ms
    pump    4000  +2150.000  10.002

    """
  with_tool(() => {
    expect run_command("- --at {each("4000.000", "4000.0000000009")}", input: pump_log)
      == CommandResult { stdout }
  })
}

test "--at may be negative, adds --tolerance and needs no drift" with scenarios {
  log = "{header}a,-99.753000,-100.000000,-100.000000,-99.747000\n"
  stdout = """
    device  from    to  exchanges  offset_ms    ±ms  drift_ppm  ±ppm  best_rtt_ms
    a       -100  -100          1   +250.000  5.000    unknown     -        6.000

    device        at  offset_ms     ±ms
    a       -40.0005   +250.000  11.000

    """
  with_tool(() => {
    expect run_command("- --tolerance 1 --max-drift 100 --at -40.0005", input: log)
      == CommandResult { stdout }
  })
}

test "--at uses the fit on its own side of a mark" with scenarios {
  stdout = """
    device  from    to  exchanges  offset_ms    ±ms  drift_ppm    ±ppm  best_rtt_ms
    fan     1400  2400          2    -10.000  5.002    -10.000  10.004       10.000
    fan     3400  4400          2  +4970.000  5.002    -10.000  10.004       10.000

    device       at  offset_ms    ±ms
    fan     3900.02  +4975.000  5.003

    """
  with_tool(() => {
    expect run_with_steps(header + jumping_fan, "fan,3000,", "--at 3900.02")
      == CommandResult { stdout }

    // That's so even where the other fit has the nearer exchange.
    expect run_with_steps(header + jumping_fan, "fan,2500,", "--at 2600").stdout
      .ends_with("fan     2600  +4988.000  13.006\n")
  })
}

test "--at has no offset for a refused stretch, and its table comes last" with scenarios {
  stdout = """
    device  from    to  exchanges  offset_ms     ±ms  drift_ppm   ±ppm  best_rtt_ms
    fan     1400  4400          4    refused       -          -      -            -
    pump    1000  4000          4  +2150.000  10.002    +50.000  6.668       20.000

    fan: unmarked step between 2399.480255 and 3400.519745 (lines 7 and 8)
      To mark it, add this row to the --steps file: fan,2399.480255,3400.519745
      Network delay can't explain this. If the clock didn't jump, its drift is over 500 ppm
      (--max-drift), or it strayed over 0.002 ms from a steady drift (--tolerance).

    device        at  offset_ms     ±ms
    fan     2000.005    unknown       -
    pump    2000.005  +2050.000  10.003

    """
  with_tool(() => {
    expect run_command("- --at 2000.005", input: pump_log + jumping_fan)
      == CommandResult { exit_code: 1, stdout }
  })
}

test "--at exits with 1 if marks leave it no fit, though every stretch is fitted" with scenarios {
  with_tool(() => {
    steps = each("fan,3000,", "fan,2500,3000", "fan,3000,3100", "fan,2900,\nfan,3100,")
    result = run_with_steps(header + jumping_fan, steps, "--at 3000")
    expect result.exit_code == 1 and result.stdout.ends_with("\nfan     3000    unknown    -\n")
    expect run_with_steps(header + jumping_fan, steps, "--at 2000").exit_code == 0
  })
}

test "--at has a row for a device that has none in the first table" with scenarios {
  stdout = """
    device  from  to  exchanges  offset_ms  ±ms  drift_ppm  ±ppm  best_rtt_ms

    fan: left out 4 exchanges that may overlap a marked step, which leaves nothing to fit

    device    at  offset_ms  ±ms
    fan     9500    unknown    -

    """
  with_tool(() => {
    expect run_with_steps(header + jumping_fan, "fan,0,9000", "--at 9500")
      == CommandResult { exit_code: 1, stdout }
  })
}

test "--at still exits with 1 if another stretch is refused" with scenarios {
  with_tool(() => {
    result = run_with_steps(header + jumping_fan, "fan,4000,", "--at 4400")
    expect result.exit_code == 1 and result.stdout.ends_with("\nfan     4400  +4970.000  5.002\n")
  })
}

test "--at doesn't carry a fit toward left-out exchanges that contradict it" with scenarios {
  // Both clocks restart from 0 at 1000, and a is set right at 1050.
  log = """
    device,t1,t2,t3,t4
    a,1.990,1002.000,1002.000,2.010
    a,3.990,1004.000,1004.000,4.010
    a,1099.990,1100.000,1100.000,1100.010
    a,1199.990,1200.000,1200.000,1200.010
    b,1.990,1002.000,1002.000,2.010
    b,3.990,1004.000,1004.000,4.010
    b,99.990,1100.000,1100.000,100.010
    b,199.990,1200.000,1200.000,200.010

    """
  stdout = """
    device  from    to  exchanges     offset_ms     ±ms  drift_ppm     ±ppm  best_rtt_ms
    a       1100  1200          2         0.000  12.000      0.000  240.000       20.000
    b       1100  1200          2  -1000000.000  12.000      0.000  240.000       20.000

    a: left out 2 exchanges that may overlap a marked step

    b: left out 2 exchanges that may overlap a marked step

    device    at     offset_ms     ±ms
    a       1003       unknown       -
    b       1003  -1000000.000  35.280

    """
  with_tool(() => {
    expect run_with_steps(log, "a,1000,\nb,1000,", "--at 1003")
      == CommandResult { exit_code: 1, stdout }
  })
}

test "--at only adds its table, whatever the report says" with scenarios {
  // There's a remark, a refusal, an exchange that's left out, and both warnings.
  log = "{pump_log}{jumping_fan}valve,1,2"
  with_tool(() => {
    steps = "pump,4000,\nfam,1,\n"
    options = "--max-drift 55 {each("", "--wander 2", "--tolerance 3000")}"
    plain = run_with_steps(log, steps, options)
    result = run_with_steps(log, steps, "{options} --at {each(-9223372036, 2000, 9223372036)}")
    expect result.stderr == plain.stderr
    expect result.stdout.strip_prefix("{plain.stdout}\n") is some(added)
      and added.lines().map(line => line.cut(' ').0) == ["device", "fan", "pump"]
      and result.exit_code == if added.contains("unknown") { 1 } else { plain.exit_code }
  })
}

test "--at takes only a timestamp" with scenarios {
  with_tool(() => {
    time = each("12:30", "", "1e3", "+5", ".5", "5.", "5s", "9223372037")
    result = run_command("- --at={time}", input: pump_log)
    expect result.exit_code == 2 and result.stdout == ""
    expect result.stderr.starts_with("clockdrift: --at")
      and result.stderr.contains("must be seconds")
  })
}

test "--at has no offset at either end of a mark, but has one a nanosecond outside" with scenarios {
  // Each clock jumps 1 s forward between 200 and 400.
  log = """
    device,t1,t2,t3,t4
    a,99.990,100.000,100.000,100.010
    a,199.990,200.000,200.000,200.010
    a,400.990,400.000,400.000,401.010
    a,500.990,500.000,500.000,501.010
    b,99.990,100.000,100.000,100.010
    b,199.990,200.000,200.000,200.010
    b,400.990,400.000,400.000,401.010
    b,500.990,500.000,500.000,501.010
    c,99.990,100.000,100.000,100.010
    c,199.990,200.000,200.000,200.010
    c,400.990,400.000,400.000,401.010
    c,500.990,500.000,500.000,501.010
    d,99.990,100.000,100.000,100.010
    d,199.990,200.000,200.000,200.010
    d,400.990,400.000,400.000,401.010
    d,500.990,500.000,500.000,501.010

    """
  stdout = """
    device  from   to  exchanges  offset_ms     ±ms  drift_ppm     ±ppm  best_rtt_ms
    a        100  200          2      0.000  12.000      0.000  240.000       20.000
    a        400  500          2  +1000.000  12.000      0.000  240.000       20.000
    b        100  200          2      0.000  12.000      0.000  240.000       20.000
    b        400  500          2  +1000.000  12.000      0.000  240.000       20.000
    c        100  200          2      0.000  12.000      0.000  240.000       20.000
    c        400  500          2  +1000.000  12.000      0.000  240.000       20.000
    d        100  200          2      0.000  12.000      0.000  240.000       20.000
    d        400  500          2  +1000.000  12.000      0.000  240.000       20.000

    device   at  offset_ms     ±ms
    a       300    unknown       -
    b       300    unknown       -
    c       300  +1000.000  36.000
    d       300      0.000  36.000

    """
  with_tool(() => {
    steps = "a,250,300\nb,300,350\nc,250,299.999999999\nd,300.000000001,350\n"
    expect run_with_steps(log, steps, "--at 300") == CommandResult { exit_code: 1, stdout }
  })
}

test "--at doesn't carry a fit forward to a left-out exchange that contradicts it" with scenarios {
  // By the exchange at 298, a is a minute ahead, and b is still right.
  log = """
    device,t1,t2,t3,t4
    a,99.990,100.000,100.000,100.010
    a,199.990,200.000,200.000,200.010
    a,357.990,298.000,298.000,358.010
    b,99.990,100.000,100.000,100.010
    b,199.990,200.000,200.000,200.010
    b,297.990,298.000,298.000,298.010

    """
  stdout = """
    device  from   to  exchanges  offset_ms     ±ms  drift_ppm     ±ppm  best_rtt_ms
    a        100  200          2      0.000  12.000      0.000  240.000       20.000
    b        100  200          2      0.000  12.000      0.000  240.000       20.000

    a: left out 1 exchange that may overlap a marked step

    b: left out 1 exchange that may overlap a marked step

    device   at  offset_ms     ±ms
    a       250    unknown       -
    b       250      0.000  24.000

    """
  with_tool(() => {
    expect run_with_steps(log, "a,300,\nb,300,\n", "--at 250")
      == CommandResult { exit_code: 1, stdout }
  })
}
