// Walks away from a height, a stretch at a time, until it has found so many zeros. The samples are
// whole steps from that height, and each stretch sees past its ends to the next. So the walk finds
// what one long scan would, wherever the stretches happen to end.
import big { Integer, power }
import ./ball { floor_div }
import ./gauge { Gauge }
import ./height { max_height, power_of_ten }
import ./pace { Pace }
import ./route { Route }
import ./single { Single }
import ./style { Style }
import ./survey { Survey }
import ./way { Way }

pub type Walk {
  pub readonly way: Way,
  pub readonly style: Style,
  // A route from the starting height to itself, and the height that the walk can't pass.
  pub readonly start: Route,
  pub readonly limit: Integer,
  pub readonly asked: Size,
  pub readonly found: Size = 0,
  // How many zeros are still to be passed over.
  pub readonly skips: Size,
  // The zeros that were found and not skipped are those between these two heights.
  pub readonly near: Integer,
  pub readonly far: Integer,
  steps: Size = 0,
}
  claim @found <= @asked and (@skips == 0 or (@found == 0 and @near == @far))
  claim match @way {
    :up => @start.from.value() <= @near.value() <= @far.value() <= @limit.value()
    :down => @start.from.value() >= @near.value() >= @far.value() >= @limit.value()
  }
  claim @start.from.value() >= 0 and (@asked > 0 or @far == @start.from)
  claim @limit.value() == if @way == :up { max_height * power(10, @style.places) } else { 0 }

pub fn Walk.new(way: Way, start: Route, style: Style, skips: Size, asked: Size) -> Walk {
  top = power_of_ten(style.places).mul_int(max_height)
  if start.from.compare(top) > 0 { panic("the start is above the greatest height") }

  limit = if way == :up { top } else { Integer.from_int(0) }
  Walk { way, style, start, limit, asked, skips, near: start.from, far: start.from }
}

pub fn Walk.is_finished(self) -> Bool { @found == @asked or @far == @limit }

// Whether it reached its limit too soon.
pub fn Walk.is_short(self) -> Bool { @found < @asked and @far == @limit }

// Goes on for about as long as one batch of a range does. Returns the zeros to list, and the
// undecided points that were passed.
pub fn Walk.next_round(edit self, edit gauge: Gauge) -> Survey {
  proved require gauge.scale.value() == power(10, @style.places)
  claim gauge.is_like(old gauge) and @has_gone_on(old self, result)
  claim @way == :up or @skips == 0 or @is_finished()

  var round = Survey(@style, @far)
  first_step = @steps
  while not @is_finished() {
    // On the way down nothing can be printed yet, so the first round takes in the whole skip.
    pace = @pace(gauge)
    if @steps - first_step >= pace.round and (@way == :up or @skips == 0) { break }

    stretch = @next_stretch(pace.stretch, edit gauge)
    @select(stretch, edit round)
  }

  round
}

// Whether it's the same walk, and the round has just the zeros that it has found since then.
pub spec fn Walk.has_gone_on(self, earlier: Walk, round: Survey) -> Bool {
  @continues(earlier)
    and round.style == @style
    and round.zeros.size == @found - earlier.found
    and round.far_end(@way) == @far
    and round.near_end(@way) == if earlier.skips > 0 { @near } else { earlier.far }
}

pub spec fn Walk.continues(self, earlier: Walk) -> Bool {
  (@way, @style, @start, @limit, @asked)
      == (earlier.way, earlier.style, earlier.start, earlier.limit, earlier.asked)
    and (if @way == :up {
      earlier.near.value() <= @near.value()
    } else {
      earlier.near.value() >= @near.value()
    })
    and if earlier.skips == 0 { @skips == 0 and @near == earlier.near } else { true }
}

// The sweep only tallies the zeros to skip, until there are about this many left.
const last_skips = 20

fn Walk.is_tallying(self) -> Bool { @skips > 2 * last_skips }

fn Walk.pace(self, gauge: Gauge) -> Pace {
  left = if @is_tallying() { @skips - last_skips } else { @skips + @asked - @found }
  Pace(
    gauge.float_of(@far),
    if @way == :up { left } else { -left },
    gauge.float_of(@start.step),
    @steps,
    has_budget: gauge.budget is not none,
  )
}

// Surveys about this many more steps. No bracket can span two stretches, so one that would end at
// an undecided sample is done again, and longer.
fn Walk.next_stretch(edit self, wanted: Size, edit gauge: Gauge) -> Survey {
  proved require gauge.scale.value() == power(10, @style.places)
  claim gauge.is_like(old gauge)
  claim identical(self, Walk { ..old self, steps: @steps, skips: @skips })
  claim (@skips > 0) == (old @skips > 0)
  claim result.style == @style and @goes_on_over(result.from, result.to)

  var count = 0, is_tallying = @is_tallying()
  loop {
    // A route's short step is at its top, so the one that ends at 0 needs a route of its own.
    longer = max(wanted, 2 * count)
    count = if @steps_above_zero() is some(most) {
      min(longer, max(most, count + 1))
    } else {
      longer
    }

    route = @route(count)
    end = if @way == :up { route.to } else { route.from }
    (stretch, tallied) = if is_tallying {
      Survey.tally(route, @style, edit gauge)
    } else {
      (Survey.of(route, @style, edit gauge), 0)
    }

    if tallied > 0 and tallied + stretch.zeros.size >= @skips {
      // The skip ends in this stretch after all, and a tally can't say where.
      is_tallying = false
    } else if end == @limit or not stretch.marks.has(end) {
      @steps += count
      @skips -= tallied
      return stretch
    }
  }
}

// Whether these heights start where the walk is, and stay within its limit.
spec fn Walk.goes_on_over(self, from: Integer, to: Integer) -> Bool {
  match @way {
    :up => from == @far and to.value() <= @limit.value()
    :down => to == @far and from.value() >= @limit.value()
  }
}

// How many whole steps are left on the way down. It's none if there's no end to them in sight.
fn Walk.steps_above_zero(self) -> Int? {
  if @way == :up { none } else { floor_div(@far, @start.step).to_int() }
}

// The next steps, or as many of them as are within the limit.
fn Walk.route(self, count: Size) -> Route {
  claim @goes_on_over(result.from, result.to)

  step = @start.step
  is_first = @far == @start.from
  distance = step.mul_int(count)
  room = @limit.sub(@far).abs()
  is_last = distance.compare(room) >= 0
  match @way {
    :up => Route {
      ..@start,
      from: @far,
      to: if is_last { @limit } else { @far.add(distance) },
      margin_below: if is_first { @start.margin_below } else { step },
      margin_above: if is_last { @start.margin_above } else { least(step, room.sub(distance)) },
    }
    :down => Route {
      ..@start,
      from: if is_last { @limit } else { @far.sub(distance) },
      to: @far,
      margin_below: step,
      margin_above: if is_first { @start.margin_above } else { step },
    }
  }
}

fn least(a: Integer, b: Integer) -> Integer {
  if a.compare(b) <= 0 { a } else { b }
}

// Goes through the next stretch until it has enough zeros. Adds the ones that it didn't skip to the
// round, with all the marks that it passed.
fn Walk.select(edit self, take stretch: Survey, edit round: Survey) {
  proved require @found < @asked
    and stretch.style == @style
    and @goes_on_over(stretch.from, stretch.to)
  proved require round.style == @style and round.far_end(@way) == @far
  claim @continues(old self) and round.style == @style and round.far_end(@way) == @far
  claim if old @skips > 0 {
    round.near_end(@way) == @near and round.zeros.size == @found
  } else {
    round.near_end(@way) == (old round).near_end(@way)
      and round.zeros.size == (old round).zeros.size + @found - old @found
  }

  // No zero in the range is left out.
  claim @found - old @found == (old stretch).zeros.count(zero => @has(zero))

  spec all = stretch.zeros
  if @skips > 0 {
    passed = stretch.take_nearest(@skips, @way)
    @skips -= passed.zeros.size
    round.extend(passed, @way)
    round.pass_over(@way)
    @near = round.far_end(@way)
  }

  spec rest = stretch.zeros
  kept = stretch.take_nearest(@asked - @found, @way)
  @found += kept.zeros.size
  @far = kept.far_end(@way)
  prove kept.zeros.count(zero => @has(zero)) == kept.zeros.size
  prove stretch.zeros.count(zero => @has(zero)) == 0
  prove rest.count(zero => @has(zero)) == kept.zeros.size
  spec skipped = if @way == :up { all[..all.size - rest.size] } else { all[rest.size..] }
  prove skipped.count(zero => @has(zero)) == 0
  round.extend(kept, @way)
}

// Whether any of a zero's bracket is between the walk's two ends.
spec fn Walk.has(self, zero: Single) -> Bool {
  (low, high) = (min(@near.value(), @far.value()), max(@near.value(), @far.value()))
  low < zero.to.value() and zero.from.value() < high
}
