// Eight floats side by side. In a `simd fn` a row is one vector, and each of these is one
// instruction.

pub const width = 8
pub type Row = [F64; width]

pub inline fn splat(x: F64) -> Row { row_of(_ => x) }

pub inline fn row_of(item: fn(Int) -> F64) -> Row {
  var row = [0.0; width]
  for lane in 0..width { row[lane] = item(lane) }
  row
}

pub inline fn plus(a: Row, b: Row) -> Row { row_of(lane => a[lane] + b[lane]) }
pub inline fn minus(a: Row, b: Row) -> Row { row_of(lane => a[lane] - b[lane]) }
pub inline fn times(a: Row, b: Row) -> Row { row_of(lane => a[lane] * b[lane]) }
pub inline fn negated(a: Row) -> Row { row_of(lane => -a[lane]) }

// a b + c, with a single rounding.
pub inline fn fused(a: Row, b: Row, c: Row) -> Row {
  row_of(lane => a[lane].mul_add(b[lane], c[lane]))
}

// The floats within 2^51 of this are the whole numbers, so adding it rounds a number to one of
// those. With a power of two times this, the result is a multiple of that power.
pub const bias = 6_755_399_441_055_744.0

// The nearest multiple of `unit`, which is a power of two. The row is below 2^51 units in size.
pub inline fn rounded(a: Row, unit: F64) -> Row {
  minus(plus(a, splat(bias * unit)), splat(bias * unit))
}

// Sizes are in the same order as their bits, and a vector can find the largest of those.
pub inline fn largest_size(a: Row) -> F64 {
  var largest = u64(0)
  for lane in 0..width { largest = max(largest, a[lane].abs().bits()) }
  F64.from_bits(largest)
}

pub inline fn is_zero(a: Row) -> Bool {
  var others = u8(0)
  for lane in 0..width {
    others |= if a[lane] != 0.0 { u8(1) << lane } else { 0 }
  }

  others == 0
}

// A word of a fixed-point number has this many bits, so a float holds a sum of dozens exactly.
pub const word_bits = 46
pub const base = 70_368_744_177_664.0
