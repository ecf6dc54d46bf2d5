import big { Integer }

// Builds numbers of each width from the same Ints, and checks each step against big integers.
fn expect_exact_arithmetic(a: Int, b: Int, c: Int, d: Int) {
  first = difference(a, b)
  second = difference(c, d)
  expect first.to_big() == Integer.from_int(a).sub_int(b)

  area = first.times(second)
  expect area.to_big() == first.to_big().mul(second.to_big())

  volume = area.times(of(d))
  expect volume.to_big() == area.to_big().mul_int(d)
  expect volume.times(area).to_big() == volume.to_big().mul(area.to_big())
  expect volume.plus(area).to_big() == volume.to_big().add(area.to_big())
  expect area.minus(volume).to_big() == area.to_big().sub(volume.to_big())
  expect volume.negated().to_big() == volume.to_big().neg()
  expect volume.is_negative() == volume.to_big().negative
  expect volume.is_positive() == (volume.to_big().sign() == 1)
  expect of_i128(i128(a) * b + c).to_big() == Integer.from_int(a).mul_int(b).add_int(c)
  expect area.to_i128() == area.to_big().to_i128()
  expect volume.to_i128() == volume.to_big().to_i128()

  nearest = volume.to_big().to_float() else panic("191 bits fit in a float")
  expect (volume.estimate() - nearest).abs() <= nearest.abs() * 4.0 * F64.epsilon()

  wider: Wide<191> = area.widened()
  expect wider.to_big() == area.to_big()
  expect wider.compare(volume) == area.to_big().compare(volume.to_big())
  expect (wider == volume) == (area.to_big() == volume.to_big())
}

test "arithmetic agrees with big integers" (a: Int, b: Int, c: Int, d: Int) {
  expect_exact_arithmetic(a, b, c, d)
}

test "arithmetic is exact at the edges of a limb and of an Int" {
  edges = [Int.min_value(), -(1 << 60), -1, 0, 1, (1 << 60) - 1, 1 << 60, Int.max_value()]
  for a in edges {
    for b in edges {
      for c in edges {
        for d in edges { expect_exact_arithmetic(a, b, c, d) }
      }
    }
  }
}
