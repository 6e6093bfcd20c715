// Reads the user's CSV files.
import csv
import ./division { ceil_div }
import ./envelope { MaxDrift, DeviceClock, Tolerance, scale }
import ./exchange { Exchange }
import ./marks { Mark }
import ./seconds { Resolution, Timestamp, second }

pub data Invalid { message: Text }

pub data Device {
  exchanges: List<Exchange> = [],  // in the order that the reference received them
  // The finest of each clock's timestamps, since a logger may drop trailing zeros.
  device_resolution: Resolution = second,
  reference_resolution: Resolution = second,
}

// How far an offset can be wrong just because both of its timestamps were rounded. That's a unit of
// each, unless the device's is too fine to cover what it can gain in one of the reference's.
pub fn Device.rounding(self, max_drift: MaxDrift) -> Tolerance {
  claim result >= @device_resolution + @reference_resolution
  claim if 2 * @reference_resolution * max_drift <= (@device_resolution - 1) * scale {
    result == @device_resolution + @reference_resolution
  }

  claim (result - @reference_resolution - @device_resolution / 2) * scale
    >= @reference_resolution * max_drift
  claim result <= @device_resolution + 2 * @reference_resolution

  gain = Int(ceil_div(i128(@reference_resolution) * max_drift, scale))
  @reference_resolution + max(@device_resolution, @device_resolution / 2 + gain)
}

// Rounded down or to the nearest unit. `exact` is scaled.
spec fn is_rounded(stamp: Int, exact: Int, unit: Int) -> Bool {
  exact - unit * scale <= stamp * scale <= exact + unit / 2 * scale
}

// With the default tolerance, a clock within the drift limit allows an exchange however its four
// times were rounded.
pub proof fn rounding_is_never_a_step(
  device: Device,
  max_drift: MaxDrift,
  clock: DeviceClock,
  logged: Exchange,
  sent: i128,
  arrived: i128,
  replied: i128,
  received: i128,
) {
  require clock.drifts_within(-max_drift, max_drift), sent <= arrived, replied <= received
  require is_rounded(logged.device_send, clock.reading(sent), device.device_resolution)
  require is_rounded(logged.reference_receive, arrived * scale, device.reference_resolution)
  require is_rounded(logged.reference_send, replied * scale, device.reference_resolution)
  require is_rounded(logged.device_receive, clock.reading(received), device.device_resolution)
  claim clock.allows(logged, device.rounding(max_drift))

  unit = device.reference_resolution
  (t2, t3) = (logged.reference_receive, logged.reference_send)
  envelope.readings_rise(clock, sent, t2 + unit)
  envelope.readings_rise(clock, t3 - unit / 2, received)
  envelope.gain_is_within(clock, -max_drift, max_drift, t2, t2 + unit)
  envelope.gain_is_within(clock, -max_drift, max_drift, t3 - unit / 2, t3)
  prove max_drift * (unit / 2) <= scale * (unit / 2)
}

// A row has one cell for each of the header's names.
type Row { line: Int, names: [Text], cells: [Text] }

fn invalid(row: Row, problem: Str) -> Invalid { Invalid { message: "line {row.line}: {problem}" } }

// Returns the header's names. Each of `columns` has to be there once, but others may be repeated.
fn read_header(edit reader: csv.Reader, columns: [Str]) -> List<Text> {
  names: List<Text> = if reader.next() {
    reader.row.map(name => name.trim().lower_ascii())
  } else {
    []
  }

  if columns.any(column => names.count(name => name == column) > 1) {
    fail csv.ParseError { line: reader.line, kind: :duplicate_column }
  }

  if not columns.all(column => names.any(name => name == column)) {
    fail Invalid { message: "the first line must name the columns {columns.join(",")}" }
  }

  names
}

// This can't use csv.named_reader, which refuses any repeated name.
fn for_each_row(text: Str, columns: [Str], handle: fn(Row) fails Invalid) {
  // Trimming copies the text, and makes a whole run a third slower, so most files skip it.
  is_padded = [" \"", "\t\"", "\" ", "\"\t"].any(pair => text.contains(pair))
  trimmed: Text = if is_padded {
    csv.repair(text, ',', csv.Leniency { trim_around_quotes: true })
  } else {
    ""
  }

  var reader = csv.reader(if is_padded { trimmed[..] } else { text }, ',')
  {
    names = read_header(edit reader, columns)
    reader.max_cells = names.size
    while reader.next() {
      if reader.row.size < names.size {
        fail csv.ParseError { line: reader.line, kind: :wrong_cell_count }
      }

      handle(Row { line: reader.line, names, cells: reader.row })
    }
  } catch csv.ParseError(e) {
    kind: csv.ErrorKind = if e.kind is :too_many_cells { :wrong_cell_count } else { e.kind }
    fail Invalid { message: "{csv.ParseError { ..e, kind }}" }
  }
}

fn cell(row: Row, column: Str) -> Text {
  at = row.names.find_where(name => name == column) else panic("the header was checked")
  row.cells[at].trim()
}

// The report prints a name as it is, so that the row that a refusal suggests matches it.
fn device_name(row: Row) -> Text {
  name = cell(row, "device")
  if name.is_empty() { fail invalid(row, "the device has no name") }
  if name.chars.any(c => c.is_unsafe_to_print()) {
    fail invalid(row, "the device's name has a character that can't be printed")
  }

  name
}

fn timestamp(row: Row, column: Str) -> Timestamp {
  seconds.parse(cell(row, column))
    else fail invalid(row, "{column} must be seconds, such as 1700000000.25, within ±9223372036")
}

// Returns the log's devices by name.
pub fn read_log(text: Str) -> Map<Text, Device> {
  var devices = Map<Text, Device>()
  for_each_row(text, ["device", "t1", "t2", "t3", "t4"], row => {
    edit device = devices.get_or_insert(device_name(row), Device {})
    (t1, t2) = (timestamp(row, "t1"), timestamp(row, "t2"))
    (t3, t4) = (timestamp(row, "t3"), timestamp(row, "t4"))
    if t3.nanos < t2.nanos {
      fail invalid(row, "the reference replies (t3) before it receives (t2)")
    }

    device.exchanges.push(Exchange {
      line: row.line,
      device_send: t1.nanos,
      reference_receive: t2.nanos,
      reference_send: t3.nanos,
      device_receive: t4.nanos,
    })

    device.device_resolution = min(device.device_resolution, min(t1.resolution, t4.resolution))
    device.reference_resolution =
      min(device.reference_resolution, min(t2.resolution, t3.resolution))
  })

  if devices.is_empty() { fail Invalid { message: "there are no exchanges" } }

  // The other timestamps break ties, so that the order of the rows never changes a result.
  for _, edit device in devices {
    device.exchanges.sort_by(each => {
      (each.reference_receive, each.reference_send, each.device_send, each.device_receive)
    })
  }

  devices
}

// Returns each device's marked steps. An empty `to` marks one moment.
pub fn read_marks(text: Str) -> Map<Text, List<Mark>> {
  var by_device = Map<Text, List<Mark>>()
  for_each_row(text, ["device", "from", "to"], row => {
    from = timestamp(row, "from").nanos
    to = if cell(row, "to").is_empty() { from } else { timestamp(row, "to").nanos }
    if to < from {
      fail invalid(row, "the step ends (to) before it begins (from)")
    }

    by_device.get_or_insert(device_name(row), []).push(Mark { from, to })
  })

  by_device
}
