const place = 1 << tick_bits

// An exact line that rises through 14.5, where the height's last place is a tenth.
const exact = Wedge {
  height: i128(29) << (height_bits - 1),
  places: 1,
  reach: 100 * place,
  rises: true,
  root: 0,
  error: 0,
  slope_error: 0,
}

fn ends_of(wedge: Wedge) -> Text? {
  cell = try wedge.cell()
  var text = ""
  cell.low.write(edit text)
  text.add(if cell.rises { " up to " } else { " down to " })
  cell.high.write(edit text)
  text
}

fn ends(root: Ticks, error: Ticks) -> Text? { ends_of(Wedge { ..exact, root, error }) }

test ends {
  place / 2, 0       => "14.5 up to 14.6"
  -place / 2, 0      => "14.4 up to 14.5"
  3 * place + 10, 9  => "14.8 up to 14.9"
  3 * place + 10, 10 => none
  place - 10, 8      => "14.5 up to 14.6"
  place - 10, 10     => none
  0, 0               => none
  place / 2, place   => none
}

test "a cell's signs are the wedge's" {
  expect ends_of(Wedge { ..exact, root: 9, rises: false }) == "14.5 down to 14.6"
}

test "the error grows with the distance, and the bound ends at its reach" {
  wedge = Wedge { ..exact, root: each(2 * place + place / 2, -2 * place - place / 2) }
  expect ends_of(Wedge { ..wedge, slope_error: (1 << slope_bits) / 7 }) is not none
  expect ends_of(Wedge { ..wedge, slope_error: (1 << slope_bits) / 5 }) is none
  expect ends_of(Wedge { ..wedge, reach: 3 * place + 1 }) is not none
  expect ends_of(Wedge { ..wedge, reach: 3 * place - 1 }) is none
}

test "an end that needs a carry is left to the long numbers" {
  expect ends(each(4 * place + 9, -6 * place + 9), 0) is none
}
