// Math for one lane of a vector loop. The library's functions branch and call, which would keep a
// loop scalar, so these are polynomials. They take finite numbers only.
import masks

// How many locations are worked on side by side. That's two vectors with AVX-512, so one is worked
// on while the other waits for a result. A wider row would no longer stay in registers.
pub const lanes = 32

pub type Row = [F32; lanes]

pub const zeros: Row = [0.0; lanes]

const half_turn: F32 = 3.14159265
const quarter_turn: F32 = 1.57079633

// Each of these is one instruction, since it needn't pass a NaN on as `min` and `max` do.
pub inline fn lesser(a: F32, b: F32) -> F32 {
  if a < b { a } else { b }
}

pub inline fn greater(a: F32, b: F32) -> F32 {
  if a > b { a } else { b }
}

// The angle from the x axis to (x, y), without its sign. It's 0 at the origin.
pub inline fn angle_from_axis(x: F32, y: F32) -> F32 {
  (along, across) = (x.abs(), y.abs())
  ratio = lesser(along, across) / greater(greater(along, across), 1e-30)

  // Abramowitz and Stegun, 4.4.47.
  acute = ratio * polynomial(ratio * ratio, [0.999866, -0.3302995, 0.180141, -0.085133, 0.0208351])
  in_quadrant = if across > along { quarter_turn - acute } else { acute }
  if x < 0.0 { half_turn - in_quadrant } else { in_quadrant }
}

// The angle that has this sine, without its sign. Rounding may have left the sine just over 1.
pub inline fn angle_of_sine(sine: F32) -> F32 {
  x = lesser(sine.abs(), 1.0)

  // Abramowitz and Stegun, 4.4.46.
  quarter_turn
    - (1.0 - x).sqrt() * polynomial(x, [
      1.5707963, -0.2145988, 0.08897899, -0.0501743, 0.03089188, -0.01708813, 0.00667009,
      -0.00126249,
    ])
}

// For a positive, normal x.
pub inline fn log2(x: F32) -> F32 {
  // This splits x into a power of two and a factor between the square roots of 1/2 and 2.
  exponent = i32.wrap(x.bits() -% 0x3f35_04f3) >> 23
  factor = F32.from_bits(x.bits() -% (u32.wrap(exponent) <<% 23))
  z = (factor - 1.0) / (factor + 1.0)
  z.mul_add(polynomial(z * z, [2.88539008, 0.96179669, 0.57707802, 0.41219858]), F32(exponent))
}

// A quick logarithm of a positive, normal x. Apart from rounding, it's up to 0.09 too low.
pub inline fn log2_at_most(x: F32) -> F32 { F32(x.bits()).mul_add(1.0 / F32(1 << 23), -127.0) }

// For x from -126 to 127.
pub inline fn exp2(x: F32) -> F32 {
  // Adding this rounds x to a whole number, and leaves that number in the sum's low bits.
  rounder: F32 = 12_582_912.0
  rounded = x + rounder
  power_of_two = F32.from_bits((rounded.bits() +% 127) <<% 23)
  fraction = x - (rounded - rounder)
  power_of_two
    * polynomial(fraction, [1.0, 0.69314718, 0.24022651, 0.05550411, 0.00961813, 0.00133336])
}

// The coefficients start with the constant one.
inline fn polynomial<n>(x: F32, coefficients: [F32; n]) -> F32 {
  var sum = coefficients[n - 1]
  for i in reverse 0..n - 1 { sum = sum.mul_add(x, coefficients[i]) }
  sum
}

// A row's floats would be compared one at a time, so these compare integers in the same order.
pub inline fn lowest(row: Row) -> F32 {
  var least = u32.max_value()
  for k in 0..lanes { least = min(least, row[k].ordered_bits()) }
  F32.from_ordered_bits(least)
}

pub inline fn highest(row: Row) -> F32 {
  var greatest = u32(0)
  for k in 0..lanes { greatest = max(greatest, row[k].ordered_bits()) }
  F32.from_ordered_bits(greatest)
}

// Calls `visit` with the number of each bit that's set, from the lowest.
pub inline fn for_each_lane(mask: u32, visit: fn(masks.Lane32)) {
  var left = mask
  while left != 0 {
    visit(left.trailing_zeros())
    left &= left - 1
  }
}
