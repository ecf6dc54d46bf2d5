// Rounding one exact point, to a Point or to floats. `snap` rounds a whole drawing.

part of crossings

// Every integer that's smaller than this is exactly a float.
const exact_float_limit = 1 << 53

// Rounds each coordinate to a whole number. The result is within the ends of any segment that this
// point is on, in both x and y, but it may not be on that segment.
pub fn ExactPoint.round(self, rounding: Round = :half_even) -> Point {
  claim big.is_rounded_quotient(result.x, @spot().x, @spot().scale, rounding)
  claim big.is_rounded_quotient(result.y, @spot().y, @spot().scale, rounding)

  // Big integers divide by recursion, though only when they are far longer than these.
  claim never panics except ["deep recursion"]

  Point { x: rounded(@scaled_x, @scale, rounding), y: rounded(@scaled_y, @scale, rounding) }
}

// Returns the floats that are nearest to x and y.
pub fn ExactPoint.to_floats(self) -> (F64, F64) {
  (nearest_float(@scaled_x, @scale), nearest_float(@scaled_y, @scale))
}

fn rounded(scaled: Wide<194>, scale: Wide<129>, rounding: Round) -> Int {
  proved require is_coordinate(scaled.value(), scale.value())
  claim big.is_rounded_quotient(result, scaled.value(), scale.value(), rounding)

  if scaled.to_i128() is some(top) and scale.to_i128() is some(bottom) {
    return Int(top.div_round(bottom, rounding) else panic("a scale is positive"))
  }

  quotient = scaled.to_big().div_rounded(scale.to_big(), rounding) else panic("a scale is positive")
  proof rounding_stays_in_range(quotient.value(), scaled.value(), scale.value())
  quotient.to_int() else panic("a point is between the ends of a segment")
}

fn nearest_float(scaled: Wide<194>, scale: Wide<129>) -> F64 {
  // If both numbers are floats already, then their division is the only rounding.
  if exact_float(scaled) is some(top) and exact_float(scale) is some(bottom) { return top / bottom }

  scaled.to_big().divide_to_float(scale.to_big())
    else panic("a point is between the ends of a segment")
}

inline fn exact_float<bits>(number: Wide<bits>) -> F64? {
  claim if result is some(float) { float.to_int() is some(whole) and whole == number.value() }

  small = try number.to_i128()
  if -exact_float_limit < small < exact_float_limit { F64(Int(small)) } else { none }
}
