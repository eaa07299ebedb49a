import ./height { Height }
import ./known { first_zero, height_of }
import ./settings { Settings, route_for, style_for }

data Ask {
  way: Way,
  from: Text,
  count: Size,
  skips: Size = 0,
  step: Text = "0.5",
  digits: Size = 3,
  max_bits: Int? = none,
}

fn set_out(ask: Ask) -> (Walk, Gauge) {
  (from, step) = (height_of(ask.from), height_of(ask.step))
  style = style_for(from, from, step, Settings { digits: ask.digits })
  start = route_for(from, from, step, style)
  gauge = Gauge(power_of_ten(style.places), start, 100, ask.max_bits)
  (Walk(ask.way, start, style, ask.skips, ask.count), gauge)
}

// The lines without their breaks, and then the near end and the far end.
fn walked(ask: Ask) -> Text {
  var (walk, gauge) = set_out(ask)
  (start, style) = (copy walk.start, walk.style)
  var all = Survey(style, start.from)
  while not walk.is_finished() { all.extend(walk.next_round(edit gauge), ask.way) }

  lines = all.lines(start.cell, edit gauge).text.replace("\n", " ")
  [near, far] = [walk.near, walk.far].map(
    units => Height { units, places: style.places }.trimmed(0)
  ) else panic("there are two")
  "{lines}from {near} to {far}{if walk.is_short() { ", short" } else { "" }}"
}

test walked {
  Ask { way: :up, from: "0", count: 2 }                => "14.134 21.022 from 0 to 21.5"
  Ask { way: :up, from: "0", count: 1, skips: 2 }      => "25.010 from 21.5 to 25.5"
  Ask { way: :down, from: "30.1", count: 2 }           => "21.022 25.010 from 30.1 to 20.6"
  Ask { way: :down, from: "30.1", count: 1, skips: 1 } => "21.022 from 24.6 to 20.6"
  Ask { way: :down, from: "30.1", count: 3, skips: 1 } => "14.134 21.022 from 24.6 to 0, short"
  Ask { way: :down, from: "30.1", count: 1, skips: 3 } => "from 14.1 to 0, short"
  Ask { way: :down, from: "30.1", count: 1, skips: 4 } => "from 0 to 0, short"
  Ask { way: :down, from: "0", count: 1 }              => "from 0 to 0, short"
  Ask { way: :up, from: "100000000", count: 1 }        => "from 100000000 to 100000000, short"
}

test "the short step down to 0 can hold a zero" {
  expect walked(Ask { way: :down, from: "39", count: 5, step: "20" }).starts_with("14.134 ")
}

test "a walk can stop between a close pair, which is in one step" {
  ask = Ask { way: :up, from: "7005", count: 1, step: "0.14", max_bits: each(none, 100) }
  expect walked(ask) == "7005.062 from 7005 to 7005.07"
  expect walked(Ask { ..ask, skips: 1 }) == "7005.100 from 7005.07 to 7005.14"
  expect walked(Ask { ..ask, way: :down, from: "7005.14" }) == "7005.100 from 7005.14 to 7005.07"
}

// One word can't tell this height from the first zero.
const undecided = first_zero[..21]

// The plain scan's stretches are short, so for some of these one ends at the undecided sample.
test "an undecided sample is marked once and hides nothing, wherever the stretches end" {
  distance = each(1..14)
  ask = Ask { way: :up, from: "{14 - distance}{undecided[2..]}", count: 1, step: "1", max_bits: 60 }
  expected = "undecided at 14.13472514173469379 14.134 from"
  expect walked(ask).starts_with(expected)
  expect walked(Ask { ..ask, way: :down, from: "{14 + distance}{undecided[2..]}", count: 9 })
    .starts_with(expected[..expected.size - 4])
}

test "an undecided sample is marked among skipped zeros, but not beyond the last zero" {
  ask = Ask { way: :up, from: "12{undecided[2..]}", count: 1, skips: 1, max_bits: 60 }
  expect walked(ask).starts_with("undecided at 14.13472514173469379 21.022 from 14.634")
  expect walked(Ask { ..ask, way: :down, from: "26{undecided[2..]}", skips: 1 })
    .starts_with("21.022 from")
}

test "a long skip ends at the right zero, going either way" {
  ask = Ask { way: :up, from: "0", count: 1, skips: 99, step: "0.25", digits: each(3, 50) }
  expect walked(ask).starts_with("236.524") and walked(ask).ends_with(" from 233.75 to 236.75")
  down = walked(Ask { ..ask, way: :down, from: "237" })
  expect down.starts_with("14.134") and down.ends_with(" from 21 to 14")
}

// There are 100 zeros in the first 948 steps.
test "a stretch is only tallied if all of it is skipped" {
  var (walk, gauge) = set_out(Ask { way: :up, from: "0", count: 1, skips: 101, step: "0.25" })
  expect walk.next_stretch(948, edit gauge).zeros.is_empty() and walk.skips == 1

  (walk, gauge) = set_out(Ask { way: :up, from: "0", count: 1, skips: 100, step: "0.25" })
  expect walk.next_stretch(948, edit gauge).zeros.size >= 100 and walk.skips == 100
}
