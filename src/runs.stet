// Lays windows end to end, in runs of up to eight, and prepares what those runs share.
import parallel
import ./bands { Centres }
import ./lanes { width }
import ./primes { Sieve }
import ./shape { Shape }
import ./tail { Tail }
import ./windows { Windows, tail_for }

// Above this height a run's terms take megabytes, so the cores work on one run at a time.
pub const crowded_height = 200_000

// The runs are in rising order. Each has its own tail, and the sieve is long enough for them all.
pub type Runs {
  pub readonly shape: Shape,
  pub readonly centres: List<Centres>,
  tails: List<Tail>,
  sieve: Sieve,
}

// The first of `count` windows starts at the whole height `start`.
pub fn Runs.new(shape: Shape, start: Size, count: Size) -> Runs {
  claim result.shape.spacing == shape.spacing and result.centres.size == count.ceil_div(width)
  claim every i, run in result.centres {
    run.first == start + i * width * shape.spacing + shape.spacing / 2
      and run.count == min(count - i * width, width)
  }

  centres = List.filled_by(count.ceil_div(width), i => {
    first = start + i * width * shape.spacing + shape.spacing / 2
    Centres { first, count: min(count - i * width, width) }
  })

  tails = parallel.map(centres, run => tail_for(shape, run))
  most_terms = tails.map(tail => tail.terms).max() else panic("there's at least one")
  Runs { shape, centres, tails, sieve: Sieve(most_terms + 2 * width) }
}

// Works out one run's windows, which is the costly part.
pub fn Runs.windows(self, index: Size) -> Windows {
  claim result.shape.spacing == @shape.spacing and result.centres == @centres[index]

  Windows(@shape, @sieve, @centres[index], @tails[index])
}
