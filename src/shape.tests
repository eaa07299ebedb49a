test "the omitted Taylor terms are within their bound" {
  groups = each(3..max_groups + 1)
  var term = base * base * base, omitted = 0.0
  for k in 1..200 {
    term *= largest_rates[groups] * 1.000_001 / F64(k)
    if k >= groups * width { omitted += term }
  }

  expect omitted < truncation
}

type Modest = Int where 0 <= it <= 100_000_000

test "every range has a shape that covers it" (height: Modest, length: Modest, overlap: u8) {
  shape = Shape.cheapest(height, length + 1, F64(overlap) / 128.0)
  expect shape.spacing % 2 == 0 and shape.radius() >= F64(shape.spacing / 2) + F64(overlap) / 128.0
}

test "a band's terms are all near its middle" (terms: Modest, bands: u8) {
  q = Int(bands) + 1
  edges = Shape(2, 8, q).edges(terms + 1)
  for j in 1..edges.size {
    if edges[j] == edges[j - 1] { continue }
    for n in [edges[j] + 1, edges[j - 1]] {
      y = F64(2 * q) * (F64(terms + 1) / F64(n)).log2() - F64(2 * j - 1)
      expect y.abs() <= 1.000_000_001
    }
  }
}
