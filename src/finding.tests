import ./single { Single }

fn unsure(from: Int, to: Int) -> Finding<Single> {
  :unsure(Integer.from_int(from), Integer.from_int(to))
}

fn rises(ends: [(Int, Int)]) -> Bool {
  findings = ends.map(((from, to)) => unsure(from, to))
  rises_between(findings, Integer.from_int(10), Integer.from_int(20))
}

test rises {
  []                             => true
  [(10, 15), (15, 15), (17, 20)] => true
  [(9, 15)]                      => false
  [(15, 21)]                     => false
  [(15, 14)]                     => false
  [(10, 16), (15, 20)]           => false
  [(15, 20), (10, 15)]           => false
}
