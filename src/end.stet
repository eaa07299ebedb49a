// An end of a bracket, rounded outward to fewer places. That may carry it past another zero, even
// one that the scan missed, so its sign is proved afresh. If it can't be, the end takes more
// places.
import big { Integer, power }
import ./ball { Ball, Sign, floor_div }
import ./bracket { Curve }
import ./chart { Chart, Question }
import ./height { Height, power_of_ten }
import ./numeral { numeral }
import ./record { Zero }
import ./style { Style }
import ./way { Way }

// A full end at `height`, which may move one way as far as `limit`. The bracket's other end is at
// `inner`. All three are in the style's units.
pub data Edge { height: Integer, inner: Integer, limit: Integer, way: Way, sign: Sign }

// Whether a height is from the full end to the limit.
pub spec fn Edge.has_room_for(self, height: Int) -> Bool {
  match @way {
    :down => 0 <= @limit.value() <= height <= @height.value()
    :up => 0 <= @height.value() <= height <= @limit.value()
  }
}

// Whether it's a zero's lower or upper end, with the sign that the zero's line gives there.
pub spec fn Edge.is_of(self, zero: Zero, way: Way) -> Bool {
  @way == way and match way {
    :down => @height == zero.low and @inner == zero.high and (@sign == :negative) == zero.rises
    :up => @height == zero.high and @inner == zero.low and (@sign == :positive) == zero.rises
  }
}

// Whether its limit keeps it from passing a height.
pub spec fn Edge.stops_at(self, height: Int) -> Bool {
  match @way {
    :down => not (@limit.value() < height <= @height.value())
    :up => not (@height.value() <= height < @limit.value())
  }
}

pub type End {
  pub readonly edge: Edge,
  pub readonly style: Style,
  // The end with its own places, and in the style's units.
  pub readonly rounded: Height,
  pub readonly height: Integer,
  // Whether it's known to have the full end's sign, and the error bound that shows it.
  pub readonly is_settled: Bool,
  pub readonly value: ProofOnly<Ball?> = proof_only(none),
}
  claim @rounded.places <= @style.places and @edge.has_room_for(@height.value())
  claim {
    last_place = power(10, @style.places - @rounded.places)
    @height.value() == @rounded.units.value() * last_place
      and -last_place < @height.value() - @edge.height.value() < last_place
  }
  claim @is_settled
    == (@height.value() == @edge.height.value()
      or (@value is some(ball) and ball.sign() == @edge.sign))

// Whether it's the same end, with any places that it has had to add.
pub spec fn End.continues(self, earlier: End) -> Bool {
  identical(@edge, earlier.edge)
    and @style == earlier.style
    and @rounded.places >= earlier.rounded.places
}

// Two ends that move toward each other can't cross, if neither passes where the other began. The
// one with fewer places is also a height that the other could have been rounded to.
pub proof fn ends_do_not_cross(lower: End, upper: End) {
  require lower.style == upper.style
  require lower.height.value() <= upper.edge.height.value()
  require lower.edge.height.value() <= upper.height.value()
  claim lower.height.value() <= upper.height.value()

  (a, b) = (lower.style.places - lower.rounded.places, upper.style.places - upper.rounded.places)
  fine = min(a, b)
  big.exponents_add(10, a - fine, fine)
  big.exponents_add(10, b - fine, fine)
  (x, y) = (
    lower.rounded.units.value() * power(10, a - fine),
    upper.rounded.units.value() * power(10, b - fine),
  )
  prove x <= y
}

// The end with the fewest places that it has room for, from `fewest` up.
pub fn End.new(take edge: Edge, style: Style, fewest: Size) -> End {
  require fewest <= style.places
  proved require edge.has_room_for(edge.height.value())
  claim identical(result.edge, old edge)
    and result.style == style
    and result.rounded.places >= fewest

  (rounded, height) = edge.rounded(style, fewest) else edge.least_rounding(style, fewest + 1)
  is_settled = height.compare(edge.height) == 0
  End { edge, style, rounded, height, is_settled }
}

// Whether a decimal is the full end rounded outward, and is at this height within the limit.
spec fn Edge.rounds_to(self, decimal: Height, height: Integer, style: Style) -> Bool {
  last_place = power(10, style.places - decimal.places)
  decimal.places <= style.places
    and @has_room_for(height.value())
    and height.value() == decimal.units.value() * last_place
    and -last_place < height.value() - @height.value() < last_place
}

// It's none if that would pass the limit.
fn Edge.rounded(self, style: Style, places: Size) -> (Height, Integer)? {
  require places <= style.places
  proved require @has_room_for(@height.value())
  claim if result is some((decimal, height)) {
    decimal.places == places and @rounds_to(decimal, height, style)
  } else {
    places < style.places
  }

  last_place = power_of_ten(style.places - places)
  units = match @way {
    :down => floor_div(@height, last_place)
    :up => floor_div(@height.sub_int(1), last_place).add_int(1)
  }

  height = units.mul(last_place)
  is_past = if @way == :up { height.compare(@limit) > 0 } else { height.compare(@limit) < 0 }
  if is_past { none } else { (Height { units, places }, height) }
}

// One or two more places are nearly always enough. But beside a long FROM or TO it may take
// thousands, so this goes in growing strides, and then bisects.
fn Edge.least_rounding(self, style: Style, fewest: Size) -> (Height, Integer) {
  require fewest <= style.places
  proved require @has_room_for(@height.value())
  claim result.0.places >= fewest and @rounds_to(result.0, result.1, style)

  var best = (Height { units: @height, places: style.places }, copy @height), low = fewest
  while low < best.0.places {
    invariant fewest <= low <= best.0.places and @rounds_to(best.0, best.1, style)

    places = min(low + (low - fewest) / 2, (low + best.0.places) / 2)
    if @rounded(style, places) is some(shorter) { best = shorter } else { low = places + 1 }
  }

  best
}

// Takes the function's value at this end. Unless that has the right sign, the end gets longer.
fn End.judge(edit self, value: Ball) {
  require not @is_settled
  claim @continues(old self)

  if value.sign() == @edge.sign {
    (@is_settled, @value) = (true, proof_only(value))
  } else {
    self = End(@edge, @style, @rounded.places + 1)
  }
}

// Adds places until the sign is proved. At worst that's at the full end, whose sign is known.
pub fn End.settle(edit self, curve: any Curve) {
  claim @is_settled and @continues(old self)

  while not @is_settled {
    @judge(curve.enclose(@height, @height.sub(@edge.inner).magnitude.bit_length()))
  }
}

// The same for many ends, much faster, though it leaves any whose sign the chart can't decide.
pub fn settle_by_chart(edit ends: [End?], chart: Chart) {
  claim are_same_ends(ends, old ends)

  var open = List<Size>()
  for i, end in ends {
    if end?.is_settled == false { open.push(i) }
  }

  while not open.is_empty() {
    values = chart.enclose_all(open.map(i => {
      end = ends[i] else panic("it's open")
      Question { height: end.height, inner: end.edge.inner }
    }))

    for k, i in replace(edit open, []) {
      edit end = ends[i] else panic("it's open")
      if values[k].sign() is none { continue }
      end.judge(values[k])
      if not end.is_settled { open.push(i) }
    }
  }
}

spec fn are_same_ends(ends: [End?], earlier: [End?]) -> Bool {
  ends.size == earlier.size and every i, end in ends {
    if end is some(later) { earlier[i] is some(first) and later.continues(first) }
  }
}

// A full end has at least as many places as the zero, and no trailing zeros beyond those. So one
// that hasn't moved at so many places is short enough already.
pub spec fn End.spelling(self) -> [u8] {
  if @height.value() == @edge.height.value() and @rounded.places >= @style.digits {
    @style.spelling(@height.value())
  } else {
    numeral(@rounded.units.value(), @rounded.places)
  }
}

pub fn End.text(self) -> Text {
  claim result == @spelling()

  if @height.compare(@edge.height) == 0 and @rounded.places >= @style.digits {
    @style.exactly(@height)
  } else {
    "{@rounded}"
  }
}
