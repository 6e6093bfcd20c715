// Reads the user's CSV files.
import csv
import ./exchange { Exchange }
import ./marks { Mark }
import ./seconds { Resolution, Timestamp, second }

pub data Invalid { message: Text }

pub data Device {
  exchanges: List<Exchange> = [],  // in the order that the reference received them
  // The finest of each clock's timestamps, since a logger may drop trailing zeros.
  device_resolution: Resolution = second,
  reference_resolution: Resolution = second,
}

// How far an offset can be wrong just because both of its timestamps were rounded.
pub fn Device.rounding(self) -> Int { @device_resolution + @reference_resolution }

fn invalid(row: csv.Reader, problem: Str) -> Invalid {
  Invalid { message: "line {row.line}: {problem}" }
}

fn for_each_row(text: Str, columns: [Str], handle: fn(csv.Reader) fails Invalid) {
  {
    var row = csv.named_reader(text, ',')
    row.rename_columns(name => name.trim().lower_ascii())
    for column in columns {
      if not row.names.any(name => name == column) {
        fail Invalid { message: "the first line must name the columns {columns.join(",")}" }
      }
    }

    while row.next() { handle(row) }
  } catch csv.ParseError(e) {
    fail Invalid { message: "{e}" }
  }
}

fn cell(row: csv.Reader, column: Str) -> Text {
  (row.get(column) else panic("the header was checked")).trim()
}

fn device_name(row: csv.Reader) -> Text {
  name = cell(row, "device")
  if name.is_empty() { fail invalid(row, "the device has no name") }
  name
}

fn timestamp(row: csv.Reader, column: Str) -> Timestamp {
  seconds.parse(cell(row, column))
    else fail invalid(row, "{column} must be seconds, such as 1700000000.25, within ±9223372036")
}

// Returns the log's devices by name.
pub fn read_log(text: Str) -> Map<Text, Device> {
  var devices = Map<Text, Device>()
  for_each_row(text, ["device", "t1", "t2", "t3", "t4"], row => {
    edit device = devices.get_or_insert(device_name(row), Device {})
    (t1, t2) = (timestamp(row, "t1"), timestamp(row, "t2"))
    (t3, t4) = (timestamp(row, "t3"), timestamp(row, "t4"))
    if t3.nanos < t2.nanos {
      fail invalid(row, "the reference replies (t3) before it receives (t2)")
    }

    device.exchanges.push(Exchange {
      line: row.line,
      device_send: t1.nanos,
      reference_receive: t2.nanos,
      reference_send: t3.nanos,
      device_receive: t4.nanos,
    })

    device.device_resolution = min(device.device_resolution, min(t1.resolution, t4.resolution))
    device.reference_resolution =
      min(device.reference_resolution, min(t2.resolution, t3.resolution))
  })

  if devices.is_empty() { fail Invalid { message: "there are no exchanges" } }

  // The other timestamps break ties, so that the order of the rows never changes a result.
  for _, edit device in devices {
    device.exchanges.sort_by(each => {
      (each.reference_receive, each.reference_send, each.device_send, each.device_receive)
    })
  }

  devices
}

// Returns each device's marked steps. An empty `to` marks one moment.
pub fn read_marks(text: Str) -> Map<Text, List<Mark>> {
  var by_device = Map<Text, List<Mark>>()
  for_each_row(text, ["device", "from", "to"], row => {
    from = timestamp(row, "from").nanos
    to = if cell(row, "to").is_empty() { from } else { timestamp(row, "to").nanos }
    if to < from {
      fail invalid(row, "the step ends (to) before it begins (from)")
    }

    by_device.get_or_insert(device_name(row), []).push(Mark { from, to })
  })

  by_device
}
