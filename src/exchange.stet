// One time check between a device and the reference. All times are in nanoseconds.

pub data Exchange {
  line: Int,  // where it is in the log
  device_send: Int,
  reference_receive: Int,
  reference_send: Int,
  device_receive: Int,
} where reference_receive <= reference_send

// The time spent traveling, both ways together. It's negative if the device's clock jumped back
// far enough during the exchange.
pub fn Exchange.round_trip(self) -> i128 {
  (i128(@device_receive) - @device_send) - (i128(@reference_send) - @reference_receive)
}

pub spec fn is_last_reply(time: Int, exchanges: [Exchange]) -> Bool {
  (any exchange in exchanges { exchange.reference_send == time })
    and every exchange in exchanges { exchange.reference_send <= time }
}

// The reference's time of its latest reply, which needn't be to the latest request.
pub fn last_reply(exchanges: [Exchange]) -> Int {
  require not exchanges.is_empty()
  claim is_last_reply(result, exchanges)

  exchanges.map(exchange => exchange.reference_send).max() else panic("there are exchanges")
}

test "the round trip leaves out the time that the reference took" {
  exchange = Exchange {
    line: 2,
    device_send: 1000,
    reference_receive: 10,
    reference_send: 15,
    device_receive: 1025,
  }

  expect exchange.round_trip() == 20
}
