// Division that rounds up, for the i128s that exact arithmetic needs.

pub fn ceil_div(amount: i128, unit: i128) -> i128 {
  require unit > 0
  claim (result - 1) * unit < amount <= result * unit

  -(-amount).floor_div(unit)
}

expect [-4, -3, 0, 3, 4].map(amount => ceil_div(amount, 3)) == [-1, -1, 0, 1, 2]
