import ./polynomial { int }

test "the heights by number are those that a scan samples" (from: u8, length: u8, step: u8) {
  route = Route {
    from: Integer.from_int(Int(from) + 1),
    to: Integer.from_int(Int(from) + 1 + length),
    step: Integer.from_int(Int(step) + 1),
    margin_below: Integer.from_int(Int(step) + 1),
    margin_above: Integer.from_int(Int(step) + 1),
    cell: Integer.from_int(1),
  }

  steps = int(route.steps())
  expect route.height(-1, steps) == route.first()
  for i in -1..=steps {
    expect route.after(route.height(i, steps)) == route.height(i + 1, steps)
  }

  expect route.after(route.height(steps + 1, steps)) is none
}
