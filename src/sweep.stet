// The scan of scan.stet, done a window at a time. It samples the same heights and looks for the
// same pairs, but it does so eight at a time, and leaves whatever it can't decide to that scan.
//
// This module shares out the windows and their slices, and puts what they find in order.
// crossings.stet finds a slice's changes of sign, and detail.stet makes zeros of them.
import big { Integer, power }
import parallel
import ./budget { Budget }
import ./crossings { Crossings }
import ./detail { Detail }
import ./finding { Finding, chains_join, is_chain, rises_between, sure_findings }
import ./finisher { Finisher }
import ./grid { Grid, Slice }
import ./height { whole_of }
import ./lanes { width }
import ./newton { Tangent, tangents_at }
import ./route { Route }
import ./runs { Runs, crowded_height }
import ./shape { Shape, density }
import ./style { Style }
import ./view { View }
import ./windows { Windows }

pub type Sweep {
  pub readonly grid: Grid,
  pub readonly finisher: Finisher,
  // The next window starts at this whole height, and the last ends at or above the other.
  next: Size,
  end: Size,
}
  claim @grid.scale.value() == power(10, @style().places)

pub fn Sweep.style(self) -> Style { @finisher.style }

// Whether it's the same sweep, which may have gone further.
pub spec fn Sweep.continues(self, earlier: Sweep) -> Bool {
  @grid.route == earlier.grid.route
    and @style() == earlier.style()
    and @finisher.budget == earlier.finisher.budget
}

// Nothing that has been found ends above this height, and nothing later starts below it.
pub spec fn Sweep.frontier(self) -> Int {
  claim @grid.route.from.value() <= result <= @grid.route.to.value()

  @grid.sample_above(@next)
}

// A step mustn't be so coarse that it could hold three zeros, or too fine for a position.
pub fn is_sweepable(step: F64, top: Size) -> Bool { step >= 1.0e-9 and step * density(top) <= 0.25 }

// It's none if the step doesn't suit.
pub fn Sweep.new(route: Route, scale: Integer, style: Style, budget: Budget) -> Sweep? {
  require scale.sign() > 0
  proved require scale.value() == power(10, style.places)
  claim if result is some(sweep) {
    sweep.grid.route == route and sweep.style() == style and sweep.finisher.budget == budget
  }

  next = whole_of(route.from, scale)
  end = whole_of(route.to.add(scale).sub_int(1), scale)
  step = try route.step.divide_to_float(scale)
  if not is_sweepable(step, end) { return none }

  Sweep {
    grid: Grid(route, scale, step),
    finisher: Finisher(style, budget, route.cell),
    next,
    end: max(end, next + 1),
  }
}

pub fn Sweep.is_finished(self) -> Bool { @next >= @end }

// Enough to keep the cores busy, and few enough that lines soon appear.
const samples_per_batch = 131_072.0
const windows_per_batch = 512

// Goes on through the next windows, and queues what they have.
pub fn Sweep.advance_onto<T: Detail>(edit self, edit findings: Deque<Finding<T>>) {
  claim @continues(old self)
  claim every from: Integer {
    if is_chain((old findings).items(), @style(), from.value(), (old self).frontier()) {
      is_chain(findings.items(), @style(), from.value(), @frontier())
    }
  }

  found = @advance<T>()
  spec all = found
  for i, finding in take found {
    invariant identical(findings.items(), (old findings).items() + all[..i])

    findings.push_back(finding)
  }
}

fn Sweep.advance<T: Detail>(edit self) -> List<Finding<T>> {
  claim @continues(old self)
  claim is_chain(result, @style(), (old self).frontier(), @frontier())

  length = min(@end - @next, Int(samples_per_batch * @grid.step) + 1)
  shape = Shape.cheapest(@next + length / 2, length, 2.0 * @grid.step)
  most = if @next + length > crowded_height { width } else { windows_per_batch }
  count = min(length.ceil_div(shape.spacing), most)
  runs = Runs(shape, @next, count)

  // The highest runs take longest, so they go first.
  run_count = runs.centres.size
  var found = parallel.filled_by(run_count, i => @in_run<T>(runs.windows(run_count - 1 - i)))

  var findings = List<Finding<T>>()
  spec var reached: Int = @next
  while found.pop() is some(run) {
    invariant reached == @next + min((run_count - found.size) * width, count) * shape.spacing
    invariant is_chain(findings, @style(), @frontier(), @grid.sample_above(reached))

    spec centres = runs.centres[run_count - 1 - found.size]
    spec end = reached + centres.count * shape.spacing

    // Each run starts where the one before it ended.
    prove centres.first - shape.spacing / 2 == reached
    findings.append(run)
    spec reached = end
  }

  @next += count * shape.spacing
  findings
}

fn Sweep.in_run<T: Detail>(self, windows: Windows) -> List<Finding<T>> {
  claim {
    left = windows.centres.first - windows.shape.spacing / 2
    right = left + windows.centres.count * windows.shape.spacing
    is_chain(result, @style(), @grid.sample_above(left), @grid.sample_above(right))
  }

  spacing = windows.shape.spacing
  left = windows.centres.first - spacing / 2
  slices = @grid.slices(left, spacing, windows.centres.count)
  spec from = @grid.sample_above(left)
  var findings = List<Finding<T>>()
  spec var reached = @grid.count_below(left)
  tangents = @end_tangents(windows, slices)
  parts = parallel.map(slices, slice => {
    @in_slice<T>(View { windows, window: slice.window, scale: @grid.scale, tangents }, slice)
  })

  for i, part in take parts {
    invariant reached == if i == 0 { @grid.count_below(left) } else { slices[i - 1].last }
    invariant is_chain(findings, @style(), from, @grid.route.at(reached))

    proof chains_join(
      findings,
      part,
      @style(),
      from,
      @grid.route.at(reached),
      @grid.route.at(slices[i].last),
    )
    findings.append(part)
    spec reached = slices[i].last
  }

  spec last = @grid.count_below(left + windows.centres.count * spacing)
  proof mul_monotonic(reached, last, @grid.route.step.value())
  findings
}

// An end of the route may be a zero that was printed before, and so too near it for a window. Any
// such ends that these slices sample get tangents, which cost far less than the plain scan.
fn Sweep.end_tangents(self, windows: Windows, slices: [Slice]) -> List<Tangent> {
  var heights = List<Integer>()
  for index in [0, @grid.steps] {
    slice = slices.first_where(each => each.first - 1 <= index <= each.last + 1) else continue
    view = View { windows, window: slice.window, scale: @grid.scale }
    if not @grid.sample(view, index).is_decided() { heights.push(@grid.height(index)) }
  }

  if heights.is_empty() { [] } else { tangents_at(heights, @grid.scale, @finisher.budget) }
}

// Floats say where each crossing is, so the findings' exact heights have to confirm their order.
// If they don't, or a sign is undecided, the slice is halved until the trouble is in single steps.
// The plain scan is far slower, so it only gets those.
fn Sweep.in_slice<T: Detail>(self, view: View, slice: Slice) -> List<Finding<T>> {
  require slice.first <= slice.last <= @grid.steps
  decreases slice.last - slice.first
  claim is_chain(result, @style(), @grid.route.at(slice.first), @grid.route.at(slice.last))

  (from, to) = (@grid.height(slice.first), @grid.height(slice.last))
  if Crossings.of(@grid, view, slice) is some(crossings)
      and T.of_slice(crossings, @finisher) is some(all)
      and rises_between(all, from, to) {
    return sure_findings(all)
  }

  if slice.last - slice.first <= 1 { return [:unsure(from, to)] }

  middle = (slice.first + slice.last) / 2
  lower = @in_slice<T>(view, Slice { ..slice, last: middle })
  upper = @in_slice<T>(view, Slice { ..slice, first: middle })
  lower + upper
}
