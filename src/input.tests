import random
import ./envelope { ppm }

const header = "device,t1,t2,t3,t4\n"

fn problem(text: Str) -> Text {
  _ = read_log(text) catch e { return e.message }
  "none"
}

test "exchanges are grouped by device, and sorted by the reference's time" {
  devices = read_log("{header}a,1,20,21,4\nb,1,2,3,4\n\na,5,10,11,8\n")
  expect devices.keys() == ["a", "b"]
  expect devices["a"].exchanges.map(exchange => exchange.line) == [5, 2]
}

test "exchanges that tie on the reference's time are in the same order, whatever the rows' is" {
  rows = ["a,1,5,5,3", "a,1,5,5,4", "a,2,5,5,3", "a,0,5,6,3"]
  exchanges = read_log("{header}{rows.reversed().join("\n")}")["a"].exchanges
  expect exchanges.map(exchange => exchange.line) == [5, 4, 3, 2]
}

test "columns are found by name, whatever their order, case and spacing" {
  devices = read_log("\u{feff}T4, note, t3, t2, t1, Device\r\n4, hi, 3, 2, 1, a\r\n")
  expect devices == read_log("{header}a,1,2,3,4")
}

// The cell as a file may have it: quoted or not, and with any spaces and tabs around it.
fn written(content: Str, edit rng: random.Rng) -> Text {
  is_quoted = content.find_in(ascii_set("\",\r\n")) is not none or rng.below(2) == 0
  inner: Text = if is_quoted { "\"{content.replace("\"", "\"\"")}\"" } else { content }
  blanks = ["", "", " ", "\t", " \t "]
  "{blanks[rng.below(5)]}{inner}{blanks[rng.below(5)]}"
}

// The table as a file may have it, with an ignored column for each note.
fn untidy(table_rows: [List<Text>], notes: [Text], seed: Int) -> Text {
  var rng = random.new(seed), rows = copy table_rows
  for note in notes {
    at = rng.below(rows[0].size + 1)
    rows[0].insert(at, ["note", "Note", "", "t1,to"][rng.below(4)])
    for edit row in rows[1..] { row.insert(at, note) }
  }

  var text: Text = ["", "\u{feff}"][rng.below(2)]
  for row in rows {
    text.add(row.map(content => written(content, edit rng)).join(","))
    text.add(["\n", "\r\n"][rng.below(2)])
  }

  text
}

test "ignored columns, quotes and spaces never change what's read" (notes: List<Text>, seed: Int) {
  (name, quoted) = each(("a", "a"), (`a , "b" , c`, `"a , ""b"" , c"`))
  log = untidy([["device", "t1", "t2", "t3", "t4"], [name, "1", "2", "3", "4"]], notes, seed)
  expect read_log(log) == read_log("{header}{quoted},1,2,3,4")
  steps = untidy([["device", "from", "to"], [name, "1", ""], ["b", "2", "3"]], notes, seed)
  expect read_marks(steps) == read_marks("device,from,to\n{quoted},1,\nb,2,3")
}

test "a space or a tab beside a quote is dropped, even if it's the only one in the file" {
  name = each(` "a"`, `"a" `, "\t\"a\"", "\"a\"\t")
  expect read_log("{header}{name},1,2,3,4") == read_log("{header}a,1,2,3,4")
}

test "a repeat of a column that's read is refused, however it's written" {
  message = "two columns have the same name, on line 2"
  expect problem("\n{each("device", "T1", " t2", `"t3"`, ` " T4" `)},{header}") == message
  expect read_marks("\ndevice,from,to,{each("Device", "from", "TO ")}") fails Invalid {
    message: said,
  } and said == message
}

test "a stray quote is refused, even in an ignored column" {
  note = each(`x"y`, `x "y"`, `"x" y`, `"x" "y"`, `"x" "`, ` "x`)
  message = problem("note,{header}{note},a,1,2,3,4\n")
  expect message.contains("quote") and message.contains("line 2")
}

test "a row with too few cells or too many is refused" {
  expect problem("device,t1,t2,t3,t4,note\na,1,2,3,4{each("", ",x,", `,x,y"`)}\n")
    == "a row has a different number of cells than the header, on line 2"
}

test "rounding is the sum of each clock's finest last digit" {
  devices = read_log("{header}a,1,2.5,3,4.125\na,5,6.000001,7,8\n")
  expect devices["a"].rounding(500 * ppm) == 1_001_000
}

test "rounding covers what a finer device gains in the reference's last digit" {
  devices = read_log("{header}a,1.000001,2,3,4\n")
  expect devices["a"].rounding(0) == 1_000_001_000
  expect devices["a"].rounding(500 * ppm) == 1_000_500_500
}

test "a bad log is refused, and the message says where" {
  expect problem(header) == "there are no exchanges"
  expect problem(each("", "a,1,2,3,4\n"))
    == "the first line must name the columns device,t1,t2,t3,t4"
  expect problem("{header} ,1,2,3,4") == "line 2: the device has no name"
  expect problem("{header}a,1,3,2,4")
    == "line 2: the reference replies (t3) before it receives (t2)"
  expect problem("{header}a,1,2,3,4\na,1,2,3,").starts_with("line 3: t4 must be seconds")
  expect problem("{header}a,1,2,3").contains("line 2")
}

test "a mark is a moment or an interval" {
  expect read_marks("device,from,to\na,1,\na,2,3\n")["a"]
    == [Mark { from: second, to: second }, Mark { from: 2 * second, to: 3 * second }]
  expect read_marks("device,from,to\n").is_empty()
  expect read_marks("device,from,to\na,3,2") fails Invalid {
    message: "line 2: the step ends (to) before it begins (from)",
  }
}
