// Numbers with twice a float's digits, so that a long calculation is still right to the last of a
// float's. Each is the sum of two floats, of which `high` is the nearest to the whole.
pub type Wide { pub readonly high: F64, low: F64 }

pub fn Wide.new(value: F64) -> Wide { Wide { high: value, low: 0.0 } }

// Neither number may be negative.
pub fn Wide.plus(self, other: Wide) -> Wide {
  (larger, smaller) = if @high >= other.high { (@high, other.high) } else { (other.high, @high) }
  sum = sum_of(larger, smaller)
  sum_of(sum.high, sum.low + @low + other.low)
}

pub fn Wide.times(self, factor: F64) -> Wide {
  product = @high * factor
  sum_of(product, @high.mul_add(factor, -product) + @low * factor)
}

pub fn Wide.over(self, divisor: Wide) -> Wide {
  quotient = @high / divisor.high
  remainder = (-quotient).mul_add(divisor.high, @high) + @low - quotient * divisor.low
  sum_of(quotient, remainder / divisor.high)
}

// Adds two floats, and keeps what rounding would lose.
fn sum_of(larger: F64, smaller: F64) -> Wide {
  high = larger + smaller
  Wide { high, low: smaller - (high - larger) }
}

test "what a float would lose is kept" {
  expect Wide(1e-20).plus(Wide(1.0)) == Wide { high: 1.0, low: 1e-20 }
  expect Wide(1.0).over(Wide(49.0)).times(49.0).high == 1.0 and 1.0 / 49.0 * 49.0 != 1.0
}
