// The sweep's own kind of bracket, which is one last place wide. Floats say where a zero seems to
// be and how sure that is, and then whole numbers decide its digits and the signs at its ends.
import big { power }
import ./ball { Sign }
import ./binary_height { height_bits }
import ./digits { Digits, Places, digits_of }

// A tick is 2^-this of a last place.
pub const tick_bits = 22
pub type Ticks = Int where -(1 << 62) <= it <= 1 << 62

// A slope of 1 is 2^this.
pub const slope_bits = 60

// An error bound on the function near a height. At x ticks above that height, for |x| up to
// `reach`, some positive multiple of the function is within `error + slope_error |x|` of
// `x - root` if it rises, and of `root - x` if it falls.
pub data Wedge {
  // In units of 2^-height_bits.
  height: i128,
  places: Places,
  reach: Ticks,
  rises: Bool,
  root: Ticks,
  error: Ticks,
  slope_error: Int,
} where height >= 0, error >= 0, 0 <= slope_error <= 1 << slope_bits

// The sign that the whole bound has at exactly `units` last places, if it has one.
pub spec fn Wedge.sign_at(self, units: Int) -> Sign? {
  tick = 1 << (height_bits - tick_bits)
  x = (units << height_bits) - @height * power(10, @places)
  size = max(x, -x)
  value = (if @rises { x - @root * tick } else { @root * tick - x }) << slope_bits
  error = ((@error * tick) << slope_bits) + @slope_error * size
  if size > @reach * tick { return none }
  if value > error { :positive } else if value < -error { :negative } else { none }
}

// The open interval from one height to the next that has as many places.
pub type Cell {
  pub readonly low: Digits,
  pub readonly high: Digits,
  pub readonly rises: Bool,
  pub readonly wedge: ProofOnly<Wedge>,
}
  claim @low.places == @high.places == @wedge.places and @high.units() == @low.units() + 1
  claim @wedge.sign_at(@low.units()) == if @rises { :negative } else { :positive }
  claim @wedge.sign_at(@high.units()) == if @rises { :positive } else { :negative }

// The cell that has the root, if the bound gives a sign at both of its ends.
pub fn Wedge.cell(self) -> Cell? {
  claim if result is some(cell) { cell.wedge == self and cell.rises == @rises }

  (digits, rest) = digits_of(@height, @places)
  above_digits = Int(rest >> (height_bits - tick_bits))
  shift = (above_digits + @root) >> tick_bits
  low = try digits.plus(shift)
  high = try low.plus(1)

  // Each end is this many ticks above the height, or less than one fewer.
  below = i128(shift) * (1 << tick_bits) - above_digits
  above = below + (1 << tick_bits)
  if not (@clears(below, @root - below) and @clears(above, above - 1 - @root)) { return none }

  proof clearing_gives_a_sign(self, low.units(), below, @root - below, is_above: false)
  proof clearing_gives_a_sign(self, high.units(), above, above - 1 - @root, is_above: true)
  Cell { low, high, rises: @rises, wedge: proof_only(self) }
}

// Whether the bound applies from `x - 1` to x ticks, and is less than `distance` there.
fn Wedge.clears(self, x: i128, distance: i128) -> Bool {
  size = max(x, 1 - x)
  size <= @reach and @slope_error * size < (distance - @error) * (1 << slope_bits)
}

proof fn clearing_gives_a_sign(wedge: Wedge, units: Int, x: Int, distance: Int, is_above: Bool) {
  require {
    tick = 1 << (height_bits - tick_bits)
    (x - 1) * tick < (units << height_bits) - wedge.height * power(10, wedge.places) <= x * tick
  }

  require distance == if is_above { x - 1 - wedge.root } else { wedge.root - x }
  require max(x, 1 - x) <= wedge.reach
  require wedge.slope_error * max(x, 1 - x) < (distance - wedge.error) << slope_bits
  claim wedge.sign_at(units) == if is_above == wedge.rises { :positive } else { :negative }

  exact = (units << height_bits) - wedge.height * power(10, wedge.places)
  mul_monotonic(max(exact, -exact), max(x, 1 - x) << (height_bits - tick_bits), wedge.slope_error)
}
