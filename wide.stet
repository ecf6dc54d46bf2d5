// Fixed-size signed integers whose types say how large they can be.
//
// Each operation returns a type that's wide enough for any answer, so the compiler sizes every
// formula, and none can overflow. Nothing here allocates, apart from `to_big`.

part proofs/wide

import big
import ./estimates

// A limb leaves spare bits in its Int, so a column of products adds up in an i128, and there are no
// carry flags to follow or signs to correct.
const limb_bits = 60
const limb_mask = (1 << limb_bits) - 1

// An i128 that's smaller than this can be shifted up by a limb.
const room_for_a_limb: i128 = 1 << (127 - limb_bits)

// An integer from -2^bits to 2^bits. Its limbs are its digits in base 2^60, lowest first. Only the
// last can be negative, so each number has one form, and `==` compares values.
pub type Wide<bits> { limbs: [Int; bits / limb_bits + 1] }
  claim every i in 0..bits / limb_bits { 0 <= @limbs[i] <= limb_mask }
  claim -(1 << bits) <= value_of(@limbs) <= 1 << bits

pub spec fn Wide.value(self) -> Int { value_of(@limbs) }

pub inline fn of(n: Int) -> Wide<63> {
  claim result.value() == n

  Wide { limbs: [n & limb_mask, n >> limb_bits] }
}

pub inline fn of_i128(n: i128) -> Wide<127> {
  claim result.value() == n

  upper = n >> limb_bits
  Wide { limbs: [Int(n & limb_mask), Int(upper & limb_mask), Int(upper >> limb_bits)] }
}

// Returns a - b, which may not fit in an Int.
pub inline fn difference(a: Int, b: Int) -> Wide<64> {
  claim result.value() == a - b

  Wide { limbs: [(a -% b) & limb_mask, Int((i128(a) - b) >> limb_bits)] }
}

pub inline fn Wide.plus<bits, other_bits>(
  self,
  other: Wide<other_bits>,
) -> Wide<max(bits, other_bits) + 1> {
  claim result.value() == @value() + other.value()

  Wide { limbs: carried(i => @limb(i) + other.limb(i)) }
}

pub inline fn Wide.minus<bits, other_bits>(
  self,
  other: Wide<other_bits>,
) -> Wide<max(bits, other_bits) + 1> {
  claim result.value() == @value() - other.value()

  Wide { limbs: carried(i => @limb(i) - other.limb(i)) }
}

pub inline fn Wide.negated(self) -> Wide<bits> {
  claim result.value() == -@value()

  Wide { limbs: carried(i => -@limb(i)) }
}

// Returns the same number in a type that's at least as wide.
pub inline fn Wide.widened<bits, wider>(self) -> Wide<wider> {
  require bits <= wider
  claim result.value() == @value()

  Wide { limbs: carried(i => @limb(i)) }
}

pub inline fn Wide.times<bits, other_bits>(
  self,
  other: Wide<other_bits>,
) -> Wide<bits + other_bits> {
  claim result.value() == @value() * other.value()

  var limbs = [0; (bits + other_bits) / limb_bits + 1], carry: i128 = 0
  top = limbs.size - 1
  for column in 0..top {
    invariant value_of(limbs[..column]) + placed(carry, column)
      == value_of(columns_of(@limbs, other.limbs)[..column])
    invariant every done in 0..column { 0 <= limbs[done] <= limb_mask }
    invariant -(1 << 64) <= carry <= 1 << 64

    sum = carry + @products_in(other, column)
    limbs[column] = Int(sum & limb_mask)
    carry = sum >> limb_bits
  }

  prove value_of(columns_of(@limbs, other.limbs)[..=top]) == @value() * other.value()
  proof product_bound(@value(), other.value(), 1 << bits, 1 << other_bits)

  // The claim shows that this loses nothing. Testing it as well would add a third to a small
  // product.
  limbs[top] = Int.wrap(carry + @products_in(other, top))
  Wide { limbs }
}

// Returns -1, 0 or 1, as this number is less than, equal to or greater than the other.
pub inline fn Wide.compare(self, other: Wide<bits>) -> Int {
  claim result == (@value() - other.value()).sign()

  for i in reverse 0..@limbs.size {
    if @limbs[i] != other.limbs[i] {
      return if @limbs[i] < other.limbs[i] { -1 } else { 1 }
    }
  }

  0
}

pub inline fn Wide.is_negative(self) -> Bool {
  claim result == (@value() < 0)

  @limbs[@limbs.size - 1] < 0
}

pub inline fn Wide.is_positive(self) -> Bool {
  claim result == (@value() > 0)

  not @is_negative() and @limbs != [0; bits / limb_bits + 1]
}

// Returns a float that's close to the number.
pub inline fn Wide.estimate(self) -> F64 {
  require bits <= 194
  claim estimates.is_of_integer(result, @value())

  // A negative number's limbs would cancel, which would magnify their errors.
  magnitude = if @is_negative() { @negated() } else { self }
  var sum = 0.0
  for limb in reverse magnitude.limbs { sum = sum * F64(1 << limb_bits) + F64(limb) }
  estimate = if @is_negative() { -sum } else { sum }
  spec limbs = magnitude.limbs
  proof estimates.of_limbs(
    estimate,
    @value(),
    digit(limbs, 3),
    digit(limbs, 2),
    digit(limbs, 1),
    digit(limbs, 0),
  )
  estimate
}

// Returns none if the number doesn't fit.
pub inline fn Wide.to_i128(self) -> i128? {
  claim if result is some(number) { number == @value() }

  var number: i128 = 0
  for limb in reverse @limbs {
    if not (-room_for_a_limb <= number < room_for_a_limb) { return none }
    number = (number << limb_bits) + limb
  }

  number
}

pub fn Wide.to_big(self) -> big.Integer {
  claim result.value() == @value()

  var number = big.Integer.from_int(0)
  for limb in reverse @limbs { number = number.mul_int(1 << limb_bits).add_int(limb) }
  number
}

inline fn Wide.limb(self, i: Size) -> Int {
  if i < @limbs.size { @limbs[i] } else { 0 }
}

// Adds up the products of limbs that fall in one column of a long multiplication.
inline fn Wide.products_in<bits, other_bits>(self, other: Wide<other_bits>, column: Size) -> i128 {
  claim result == column_of(@limbs, other.limbs, column)
  claim -(1 << 123) <= result <= 1 << 123

  var sum: i128 = 0
  for i in 0..@limbs.size {
    invariant sum == column_of(@limbs[..i], other.limbs, column)
    invariant -(i << 120) <= sum <= i << 120

    proof product_bound(@limbs[i], digit(other.limbs, column - i), 1 << 60, 1 << 60)
    if i <= column { sum += i128(@limbs[i]) * other.limb(column - i) }
  }

  sum
}

// Makes a number's limbs from the sum in each column, carrying what doesn't fit to the next.
//
// Release trick 2: if this built the Wide too, so would each function that it's inlined in, and a
// user couldn't release a proof about `meet`, `cut` or `snap` from a file that doesn't call it.
inline fn carried<count>(column_sum: fn(Size) -> Int) -> [Int; count] {
  var limbs = [0; count], carry = 0
  top = limbs.size - 1
  for column in 0..top {
    sum = carry + column_sum(column)
    limbs[column] = sum & limb_mask
    carry = sum >> limb_bits
  }

  limbs[top] = carry + column_sum(top)
  limbs
}
