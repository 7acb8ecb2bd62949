fn is_within(error: F64, actual: F32, expected: F64) -> Bool {
  (F64(actual) - expected).abs() <= error
}

test "angles are right all the way around" {
  for tenths in -1800..=1800 {
    angle = (F64(tenths) / 10.0).to_radians()
    expect is_within(
      2e-5,
      angle_from_axis(F32(3.0 * angle.cos()), F32(3.0 * angle.sin())),
      angle.abs(),
    )
  }

  expect angle_from_axis(each(0.0, -0.0), 0.0) == 0.0
}

test "sines are undone" {
  for thousandths in -1000..=1000 {
    sine = F32(thousandths) / 1000.0
    expect is_within(1e-6, angle_of_sine(sine), F64(sine).asin().abs())
  }

  expect angle_of_sine(1.0000001) == quarter_turn
}

test "logarithms and powers are right at every scale" {
  for hundredths in -12_500..=12_500 by 7 {
    exponent = F32(hundredths) / 100.0
    power = F64(exponent).exp2()
    expect is_within(5e-6 * power, exp2(exponent), power)
    expect is_within(5e-6, log2(F32(power)), F64(exponent))
  }
}
