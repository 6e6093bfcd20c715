expect parse("12") == Timestamp { nanos: 12_000_000_000, resolution: second }
expect parse("-0.250") == Timestamp { nanos: -250_000_000, resolution: 1_000_000 }
expect parse("1700000000.123456789") == Timestamp { nanos: 1700000000_123456789, resolution: 1 }
expect parse("0.30000000000000004") == Timestamp { nanos: 300_000_000, resolution: 1 }
expect parse("9223372036.854775807")?.nanos == Int.max_value()
expect format(100 * second) == "100"
expect format(-1) == "-0.000000001"
expect fixed_point(-5, 3) == "-0.005"

test "anything but decimal seconds in range is refused" {
  expect parse(each("", "-", "--1", "+1", "1.", ".5", "1.2.3", "1e9", "nan", "1.0000000000x"))
    is none
  expect parse(each("9223372036.854775808", "-9223372037", "99999999999999999999")) is none
}

test "a time reads back as it was written" (nanos: Int) {
  expect parse(format(nanos))?.nanos == nanos
}
