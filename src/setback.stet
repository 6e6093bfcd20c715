// Which exchanges may have been under way when a clock was set back.
//
// A clock that goes back during an exchange takes as much off its round trip, so a slow exchange
// can look fast, and nothing in its own timestamps shows it. An exchange from the other side of the
// step, a *witness*, can: it says what the clock read there. A device may have several exchanges
// under way, so a witness has to be far enough from the step to have missed it.
import ./envelope { Limits }
import ./exchange { Exchange }
import ./flight
import ./seconds { second }

// Some limit is needed, since any trip at all could be hidden by a step that's just as large. It
// doesn't apply to the exchange that's nearest to a step, if that has a neighbor beyond it.
pub const longest_hidden_trip = 5 * second

// No hidden trip reaches from the one time to the other.
pub fn are_far_apart(earlier: i128, later: i128, limits: Limits) -> Bool {
  later - earlier > i128(limits.tolerance) + longest_hidden_trip
}

// The clock that `earlier` shows didn't send this request between that exchange and `time`.
pub spec fn left_after(exchange: Exchange, time: Int, earlier: Exchange, limits: Limits) -> Bool {
  exchange.device_send < min(earlier.device_send, earlier.device_receive)
    or flight.is_shown_after(exchange.device_send, time, earlier, limits)
}

// The clock that `later` shows didn't receive this reply between `time` and that exchange.
pub spec fn returned_before(
  exchange: Exchange,
  time: Int,
  later: Exchange,
  limits: Limits,
) -> Bool {
  exchange.device_receive > max(later.device_send, later.device_receive)
    or flight.is_shown_before(exchange.device_receive, time, later, limits)
}

// The earliest that the request can have left, if it did so after `earlier` and by the same clock.
// It's none if the timestamps rule that out.
pub fn earliest_send(exchange: Exchange, earlier: Exchange, limits: Limits) -> i128? {
  if exchange.device_send < min(earlier.device_send, earlier.device_receive) { return none }
  flight.earliest(exchange.device_send, earlier, limits)
}

pub fn latest_receipt(exchange: Exchange, later: Exchange, limits: Limits) -> i128? {
  if exchange.device_receive > max(later.device_send, later.device_receive) { return none }
  flight.latest(exchange.device_receive, later, limits)
}

// One end of a stretch, where it meets a mark. The witness has to come before any further mark, but
// the neighbor needn't.
pub data Border {
  time: Int,            // the mark's end that's nearer to the stretch
  nearest: Int,         // when the reference received the stretch's exchange that's nearest to it
  neighbor: Exchange?,  // the nearest one beyond it, which may have been under way at the step too
  witness: Exchange?,   // the nearest one beyond it that's too far from any mark for that
}

// Whether a step back, before the stretch, may have come while this request was traveling.
pub fn Border.may_catch_request(self, exchange: Exchange, limits: Limits) -> Bool {
  is_close = not are_far_apart(@time, exchange.reference_receive, limits)
  (is_close and (@witness is none or @may_send_before(exchange, @witness, limits)))
    or ((is_close or exchange.reference_receive == @nearest)
      and @may_send_before(exchange, @neighbor, limits))
}

// Whether a step back, after the stretch, may have come while this reply was traveling.
pub fn Border.may_catch_reply(self, exchange: Exchange, limits: Limits) -> Bool {
  is_close = not are_far_apart(exchange.reference_send, @time, limits)
  (is_close and (@witness is none or @may_receive_after(exchange, @witness, limits)))
    or ((is_close or exchange.reference_receive == @nearest)
      and @may_receive_after(exchange, @neighbor, limits))
}

fn Border.may_send_before(self, exchange: Exchange, beyond: Exchange?, limits: Limits) -> Bool {
  beyond is some(earlier)
    and earliest_send(exchange, earlier, limits) is some(sent)
    and sent <= @time
}

fn Border.may_receive_after(self, exchange: Exchange, beyond: Exchange?, limits: Limits) -> Bool {
  beyond is some(later)
    and latest_receipt(exchange, later, limits) is some(received)
    and received >= @time
}
