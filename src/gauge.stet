// What a search needs to evaluate the function: a budget for the sweep and Newton's method, and a
// ladder for the plain scan.
import big { Integer }
import parallel
import ./ball { Ball }
import ./bracket { Bracket, Curve, Narrowed, narrow }
import ./budget { Budget }
import ./height { max_height, whole_of }
import ./ladder { Bits, Ladder, accuracy_for }
import ./newton { Rough, refine }
import ./route { Route }

// Enough heights or brackets to keep the cores busy, and few enough that lines soon appear.
pub const batch_size = 192

// The function as the ladder gives it, at heights that are in units of 1 / scale.
pub type LadderCurve { pub readonly ladder: Ladder, scale: Integer } where scale.sign() > 0

pub LadderCurve is Curve {
  fn enclose(self, height: Integer, step_bits: Int) -> Ball {
    @ladder.value(height, @scale, accuracy_for(@scale, step_bits))
  }
}

pub type Gauge {
  // Heights are in units of 1 / scale.
  pub readonly scale: Integer,
  // The limit on precision that was asked for.
  pub readonly max_bits: Bits?,
  // What the sweep and Newton's method may use.
  pub readonly budget: Budget?,
  // What the ladder is for. Few searches need it, so it's only made when one does.
  top: Size,
  accuracy: Size,
  pub readonly ladder_curve: LadderCurve? = none,
} where scale.sign() > 0
  // Both ways to evaluate have that limit.
  claim if @budget is some(budget) { @has_limit(budget.max_bits) }
  claim if @ladder_curve is some(curve) { @suits(curve) }

spec fn Gauge.has_limit(self, bits: Int) -> Bool {
  if @max_bits is some(limit) { bits == limit } else { true }
}

spec fn Gauge.suits(self, curve: LadderCurve) -> Bool {
  @has_limit(curve.ladder.max_bits) and curve.scale == @scale
}

// Whether only the ladder has changed.
pub spec fn Gauge.is_like(self, other: Gauge) -> Bool {
  @scale == other.scale and @max_bits == other.max_bits and @budget == other.budget
}

// Prepares for the route's steps and cells, at heights whose whole part is at most `highest`.
pub fn Gauge.new(scale: Integer, route: Route, highest: Size, max_bits: Bits?) -> Gauge {
  require scale.sign() > 0
  claim result.scale == scale and result.max_bits == max_bits

  finest_bits = min(route.cell.magnitude.bit_length(), route.step.magnitude.bit_length())
  accuracy = accuracy_for(scale, finest_bits)
  top = highest + 2
  Gauge { scale, max_bits, budget: Budget(top, accuracy, max_bits), top, accuracy }
}

// Another gauge for the same heights and limit, which only has to tell apart multiples of a cell
// that may be coarser.
pub fn Gauge.for_cell(self, cell: Integer) -> Gauge {
  claim result.scale == @scale and result.max_bits == @max_bits

  accuracy = min(accuracy_for(@scale, cell.magnitude.bit_length()), @accuracy)
  Gauge {
    scale: @scale,
    max_bits: @max_bits,
    budget: Budget(@top, accuracy, @max_bits),
    top: @top,
    accuracy,
  }
}

// Lets the ladder reach a height, with some to spare so that it seldom has to be made again.
pub fn Gauge.reach(edit self, height: Integer) {
  claim @is_like(old self)

  whole = whole_of(height, @scale)
  if whole >= @top {
    (@top, @ladder_curve) = (min(whole + whole / 4, max_height) + 2, none)
  }
}

// A height or a step, roughly.
pub fn Gauge.float_of(self, units: Integer) -> F64 {
  units.divide_to_float(@scale) else F64.infinity()
}

pub fn Gauge.make_ladder(edit self) {
  claim @is_like(old self) and @ladder_curve is not none

  if @ladder_curve is none {
    @ladder_curve = LadderCurve { ladder: Ladder(@top, @accuracy, @max_bits), scale: @scale }
  }
}

// The function, for the plain scan.
pub fn Gauge.curve(self) -> read LadderCurve {
  @ladder_curve else panic("the ladder is made first")
}

// Narrows brackets by Newton's method, and then by the ladder if that wasn't enough.
pub fn Gauge.finish(edit self, rough: [Rough], cell: Integer) -> List<Narrowed> {
  require cell.sign() > 0
  claim @is_like(old self) and result.size == rough.size
  claim every i, start in rough {
    result[i].bracket.is_between(
      start.bracket.low.height.value(),
      start.bracket.high.height.value(),
    )
  }

  if rough.is_empty() { return [] }
  @narrow_all(refine(rough, @scale, cell, @budget else panic("a sweep found them")), cell)
}

// Narrows brackets by the ladder, if any of them needs it.
pub fn Gauge.narrow_all(edit self, brackets: [Bracket], cell: Integer) -> List<Narrowed> {
  require cell.sign() > 0
  claim @is_like(old self) and result.size == brackets.size
  claim every i, start in brackets {
    result[i].bracket.is_between(start.low.height.value(), start.high.height.value())
  }

  if brackets.all(bracket => bracket.fits_in(cell)) {
    return brackets.map(bracket => Narrowed { bracket, undecided: none })
  }

  @make_ladder()
  parallel.map(brackets, bracket => narrow(@curve(), bracket, cell))
}
