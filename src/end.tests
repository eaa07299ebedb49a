import ./polynomial { Polynomial, int }

// The bracket from 14.1347 to 14.1348, in millionths, has the curve's root at 14.1347255.
const four_places = Style { places: 6, digits: 4, ends: :full }
const root = 28_269_451

fn edge_of(height: Int, limit: Int, curve: Polynomial) -> Edge {
  Edge {
    height: Integer.from_int(height),
    inner: Integer.from_int(if 2 * height < root { 14_134_800 } else { 14_134_700 }),
    limit: Integer.from_int(limit),
    way: if 2 * height < root { :down } else { :up },
    sign: curve.enclose(Integer.from_int(height), 0).sign() else panic("a full end has a sign"),
  }
}

fn shortened(height: Int, limit: Int, places: Size, other_roots: [Int] = []) -> Text {
  curve = Polynomial { doubled_roots: [root] + other_roots }
  var end = End(edge_of(height, limit, curve), four_places, places)
  end.settle(curve)
  end.text()
}

test "an end is rounded outward, and keeps its trailing zeros" {
  expect shortened(14_134_700, 0, 3) == "14.134" and shortened(14_134_700, 0, 0) == "14"
  expect shortened(14_134_800, 20_000_000, 3) == "14.135"
  expect shortened(14_134_800, 20_000_000, 0) == "15"
  expect shortened(14_999_100, 20_000_000, 2) == "15.00"
  expect shortened(14_200_000, 20_000_000, 3) == "14.200"
}

test "an end that's short enough stays as it is" {
  expect shortened(14_134_700, 0, each(4, 5, 6)) == "14.1347"
  expect shortened(14_134_720, 0, each(5, 6)) == "14.13472"
  expect shortened(14_134_721, 0, 5) == "14.13472"
  expect shortened(14_134_799, 20_000_000, 5) == "14.13480"
}

test "an end may reach its limit, but takes more places than pass it" {
  expect shortened(14_134_700, 14_000_000, 0) == "14"
  expect shortened(14_134_700, 14_000_001, 0) == "14.1"
  expect shortened(14_134_800, 14_199_999, 0) == "14.14"
  expect shortened(14_134_721, 14_134_721, 0) == "14.134721"
}

test "nor does it stop where the sign is wrong or undecided" {
  expect shortened(14_134_700, 0, 0, [28_100_001]) == "14.1"
  expect shortened(14_134_700, 0, 0, [28_000_000]) == "14.1"
  expect shortened(14_134_800, 20_000_000, 0, [28_269_801]) == "14.1348"
  expect shortened(14_134_700, 0, 0, [28_100_001, 28_100_003]) == "14"
}

data Case { distance: u16, room: u32, is_up: Bool, places: u8, others: List<u16> }

test "an end has the fewest places that have room and the right sign" (case: Case) {
  way = if case.is_up { 1 } else { -1 }
  height = 14_134_725 + way * (Int(case.distance % 70) + 1)
  limit = height + way * (Int(case.room) % Int(10).pow(case.room % 8))
  others = case.others.first_items(4).map(gap => 2 * height + way * (Int(gap) * Int(gap % 9) + 1))
  curve = Polynomial { doubled_roots: [root] + others }
  edge = edge_of(height, limit, curve)
  var end = End(edge, four_places, case.places % 7)
  end.settle(curve)
  for places in Int(case.places % 7)..=6 {
    unit = Int(10).pow(6 - places)
    rounded = if case.is_up { height.round_up(unit) } else { height / unit * unit }
    sign = curve.enclose(Integer.from_int(rounded), 0).sign()
    if way * rounded <= way * limit and sign == edge.sign {
      expect (end.rounded.places, int(end.height)) == (places, rounded)
      return
    }
  }

  panic("the full end always suits")
}
