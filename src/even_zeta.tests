import ./checks { about, encloses }
import ./series

test "the first tangent numbers" {
  expect tangent_numbers(6).map(n => n.decimal()).join(" ") == "1 2 16 272 7936 353792"
}

test "known values, from either side of the change of method" {
  zetas = values(120, series.pi(200))
  expect zetas.size == 120
  expect encloses(
    zetas[0],
    about("1.64493406684822643647241516664602518921894990120679843773555822937000747", 256),
    16,
  )
  expect encloses(
    zetas[9],
    about("1.00000095396203387279611315203868344934594379418741059575005648985113751", 256),
    16,
  )
  expect encloses(
    zetas[10],
    about("1.00000023845050272773299000364818675299493504182177965826984960311647446", 256),
    16,
  )
  expect encloses(
    zetas[59],
    about("1.00000000000000000000000000000000000075231638452626400510054786365991408", 256),
    16,
  )
}

test "the two methods agree" {
  exact = from_tangents(150, series.pi(1000))
  for i, sum in from_sums(12, 139, 240) { expect encloses(sum, exact[11 + i], 13) }

  summed = from_sums(30, 20, 600)
  for i, zeta in from_tangents(49, series.pi(300))[29..] { expect encloses(zeta, summed[i], 18) }
}

test "values with falling precision hold those with all of it" {
  bits: List<Size> = List.filled_by(100, i => 500 - 4 * i)
  finer = values(100, series.pi(700))
  for i, zeta in falling(bits, series.pi(520)) {
    expect zeta.bits >= bits[i] and encloses(zeta, finer[i], 20)
  }
}
