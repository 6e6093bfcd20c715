import ./envelope { ppm }

const header = "device,t1,t2,t3,t4\n"

fn problem(text: Str) -> Text {
  _ = read_log(text) catch e { return e.message }
  "none"
}

test "exchanges are grouped by device, and sorted by the reference's time" {
  devices = read_log("{header}a,1,20,21,4\nb,1,2,3,4\n\na,5,10,11,8\n")
  expect devices.keys() == ["a", "b"]
  expect devices["a"].exchanges.map(exchange => exchange.line) == [5, 2]
}

test "exchanges that tie on the reference's time are in the same order, whatever the rows' is" {
  rows = ["a,1,5,5,3", "a,1,5,5,4", "a,2,5,5,3", "a,0,5,6,3"]
  exchanges = read_log("{header}{rows.reversed().join("\n")}")["a"].exchanges
  expect exchanges.map(exchange => exchange.line) == [5, 4, 3, 2]
}

test "columns are found by name, whatever their order, case and spacing" {
  devices = read_log("\u{feff}T4, note, t3, t2, t1, Device\r\n4, hi, 3, 2, 1, a\r\n")
  expect devices == read_log("{header}a,1,2,3,4")
}

test "rounding is the sum of each clock's finest last digit" {
  devices = read_log("{header}a,1,2.5,3,4.125\na,5,6.000001,7,8\n")
  expect devices["a"].rounding(500 * ppm) == 1_001_000
}

test "it also covers what a finer device gains in the reference's last digit" {
  devices = read_log("{header}a,1.000001,2,3,4\n")
  expect devices["a"].rounding(0) == 1_000_001_000
  expect devices["a"].rounding(500 * ppm) == 1_000_500_500
}

test "a bad log is refused, and the message says where" {
  expect problem(header) == "there are no exchanges"
  expect problem(each("", "a,1,2,3,4\n"))
    == "the first line must name the columns device,t1,t2,t3,t4"
  expect problem("{header} ,1,2,3,4") == "line 2: the device has no name"
  expect problem("{header}a,1,3,2,4")
    == "line 2: the reference replies (t3) before it receives (t2)"
  expect problem("{header}a,1,2,3,4\na,1,2,3,").starts_with("line 3: t4 must be seconds")
  expect problem("{header}a,1,2,3").contains("line 2")
}

test "a mark is a moment or an interval" {
  expect read_marks("device,from,to\na,1,\na,2,3\n")["a"]
    == [Mark { from: second, to: second }, Mark { from: 2 * second, to: 3 * second }]
  expect read_marks("device,from,to\n").is_empty()
  expect read_marks("device,from,to\na,3,2") fails Invalid {
    message: "line 2: the step ends (to) before it begins (from)",
  }
}
