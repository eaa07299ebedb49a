import ./binary_height { binary_of_whole }
import ./bracket { between, sample }
import ./cell { Wedge, tick_bits }
import ./polynomial { Polynomial, int }
import ./search { Search, request_for, with_ends }
import ./style { Ends }

const one_place = Style { places: 3, digits: 1, ends: :full }

// The cell that starts at this many tenths.
fn cell_at(tenths: Size, rises: Bool) -> Cell {
  Wedge {
    height: binary_of_whole(tenths / 10),
    places: 1,
    reach: 10 << tick_bits,
    rises,
    root: (2 * (tenths % 10) + 1) << (tick_bits - 1),
    error: 0,
    slope_error: 0,
  }.cell() else panic("the line is exact")
}

test "cells are only listed if they rise" {
  expect Listing.of_cells(one_place, [cell_at(141, true), cell_at(each(141, 140, 38), false)])
    is none
}

fn one_of_each(style: Style) -> Listing {
  var listing =
    Listing.of_cells(style, [cell_at(3, true), cell_at(4, false)]) else panic("they rise")
  curve = Polynomial { doubled_roots: [1051] }
  (low, high) = (sample(curve, Integer.from_int(500), 0), sample(curve, Integer.from_int(530), 0))
  bracket = between(low, high) else panic("the root is between them")
  listing.append(Listing.of_zero(style, Narrowed { bracket, undecided: Integer.from_int(525) }))
  listing.mark(Integer.from_int(2000))
  listing
}

test "cells, brackets and marks are listed and counted together" {
  listing = one_of_each(one_place)
  expect listing.text == """
    0.3  Z(0.3) < 0 < Z(0.4)
    0.4  Z(0.4) > 0 > Z(0.5)
    0.5  Z(0.5) < 0 < Z(0.53)  undecided at 0.525
    undecided at 2.0

    """
  expect (int(listing.from), int(listing.to)) == (300, 530)
  expect (listing.zero_count, listing.undecided_count) == (3, 2)
  expect one_of_each(Style { ..one_place, ends: :short(0) }).records == [
    record_of(300, 400, true, none),
    record_of(400, 500, false, none),
    record_of(500, 530, true, Integer.from_int(525)),
    :mark(Integer.from_int(2000)),
  ]
}

fn record_of(low: Int, high: Int, rises: Bool, undecided: Integer?) -> Record {
  :zero(Zero { low: Integer.from_int(low), high: Integer.from_int(high), rises, undecided })
}

test "records are only kept if they're asked for" {
  style = Style { ..one_place, ends: each(Ends.hidden, Ends.full) }
  var listing = Listing.of_cells(style, [cell_at(3, true)]) else panic("there's just one")
  listing.mark(Integer.from_int(2000))
  expect listing.records.is_empty()
}

test "a bracket that spans a whole number establishes no digits" {
  search = Search(with_ends(request_for("0", "20", 1), :hidden))
  var gauge = copy search.gauge
  gauge.make_ladder()
  (curve, unit) = (gauge.curve(), gauge.scale)
  (low, high) = (sample(curve, unit.mul_int(13), 40), sample(curve, unit.mul_int(15), 40))
  bracket = between(low, high) else panic("the first zero is between them")
  expect Listing.of_zero(search.style, Narrowed { bracket, undecided: unit.mul_int(14) }).text
    == "?  Z(13.0) < 0 < Z(15.0)  undecided at 14.0\n"
}
