// The heights that a search samples. They're whole numbers of some small unit.
import big { Integer }
import ./ball { floor_div }

pub data Route {
  from: Integer,
  to: Integer,
  step: Integer,
  // One more height is sampled this far beyond each end, so that a pair at an end can be seen.
  margin_below: Integer,
  margin_above: Integer,
  // Brackets are narrowed until no multiple of this is inside.
  cell: Integer,
  // The search for a pair moves by multiples of this.
  grain: Integer = Integer.from_int(1),
  // Whether it also searches a step that has a change of sign.
  splits_brackets: Bool = true,
}
  where not from.negative,
    from.compare(to) <= 0,
    step.sign() > 0,
    margin_below.sign() > 0,
    margin_above.sign() > 0,
    cell.sign() > 0,
    grain.sign() > 0

// The lowest height that a scan samples, which is the margin below the range.
pub fn Route.first(self) -> Integer {
  if @from.compare(@margin_below) > 0 { @from.sub(@margin_below) } else { Integer.from_int(0) }
}

// The height that a scan samples next, if there is one.
pub fn Route.after(self, height: Integer) -> Integer? {
  if height.compare(@from) < 0 { return @from }
  if height.compare(@to) > 0 { return none }
  if height == @to { return @to.add(@margin_above) }

  next = height.add(@step)
  if next.compare(@to) < 0 { next } else { @to }
}

// How many steps it takes to get from one end to the other. The last may be short.
pub fn Route.steps(self) -> Integer {
  claim @takes(result.value())

  floor_div(@to.sub(@from).add(@step).sub_int(1), @step)
}

pub spec fn Route.takes(self, steps: Int) -> Bool {
  (steps - 1) * @step.value() < @to.value() - @from.value() <= steps * @step.value()
}

// The height after this many steps.
pub spec fn Route.at(self, index: Int) -> Int {
  min(@from.value() + index * @step.value(), @to.value())
}

// The height that a scan samples after this many of `steps`. -1 and `steps + 1` are the margins.
pub fn Route.height(self, index: Int, steps: Size) -> Integer {
  claim if @takes(steps) and 0 <= index <= steps { result.value() == @at(index) }

  if index < 0 { return @first() }
  if index > steps { return @to.add(@margin_above) }
  if index == steps { @to } else { @from.add(@step.mul_int(index)) }
}

pub fn Route.has(self, height: Integer) -> Bool {
  @from.compare(height) <= 0 and height.compare(@to) <= 0
}

// If this height is an end, the one that's a thousandth of a step inside it, if there's room.
pub fn Route.beside(self, height: Integer) -> Integer? {
  if height != @from and height != @to { return none }

  gap = floor_div(@step, Integer.from_int(1000))
  inner = if height == @from { height.add(gap) } else { height.sub(gap) }
  if @from.compare(inner) < 0 and inner.compare(@to) < 0 { inner } else { none }
}
