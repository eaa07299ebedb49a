// zeta(2), zeta(4), zeta(6) and so on. They're the Bernoulli numbers, scaled to lie between 1 and
// 2, which suits fixed point: B(2k) / (2k)! = +-2 zeta(2k) / (2 pi)^2k.
import big { Integer }
import parallel
import ./ball { Ball }

// The first `count` of them, with as many bits as `pi` has.
pub fn values(count: Size, pi: Ball) -> List<Ball> {
  // Tangent numbers cost the cube of their count. Past this many, a thousand terms of the sum do.
  exact_count = min(count, pi.bits / 20)
  from_tangents(exact_count, pi) + from_sums(exact_count + 1, count - exact_count, pi.bits)
}

// The same, when each only needs the bits that are given for it. `pi` has at least as many.
pub fn falling(bits: [Size], pi: Ball) -> List<Ball> {
  // A sum takes 2^(bits / 2k) terms, and this allows a few hundred.
  var exact_count = 0
  while exact_count < bits.size and bits[exact_count] > 17 * exact_count { exact_count += 1 }
  starts = List.filled_by((bits.size - exact_count).ceil_div(block), i => exact_count + i * block)
  (exact, summed) = parallel.both_complete(
    () => from_tangents(exact_count, pi),
    () => parallel.map(starts, start => {
      own = bits[start..min(start + block, bits.size)]
      from_sums(start + 1, own.size, own.max() else panic("there's at least one"))
    }),
  )

  exact + summed.flatten()
}

const block = 32

// zeta(2k) = T(k) pi^2k / (2 (4^k - 1) (2k - 1)!).
fn from_tangents(count: Size, pi: Ball) -> List<Ball> {
  square = pi.mul(pi)
  var zetas = List<Ball>(), power = square, factorial = Integer.from_int(1)
  for i, tangent in tangent_numbers(count) {
    k = i + 1
    divisor = factorial.shl(2 * k).sub(factorial).mul_int(2)
    zetas.push(power.times(tangent).over(divisor))
    power = power.mul(square)
    factorial = factorial.mul_int(2 * k * (2 * k + 1))
  }

  zetas
}

// 1, 2, 16, 272, ..., by the recurrence of Brent and Harvey.
pub fn tangent_numbers(count: Size) -> List<Integer> {
  var numbers = List.filled(count, Integer.from_int(1))
  for k in 1..count { numbers[k] = numbers[k - 1].mul_int(k) }
  for k in 1..count {
    for j in k..count {
      numbers[j] = numbers[j - 1].mul_int(j - k).add(numbers[j].mul_int(j - k + 2))
    }
  }

  numbers
}

// zeta(2k) = 1 + 2^-2k + 3^-2k + ..., for `count` values of k from `first` on.
fn from_sums(first: Size, count: Size, bits: Size) -> List<Ball> {
  require first >= 1

  // The later sums converge sooner, so the unfinished ones are at the front.
  var sums = List.filled(count, Ball.whole(1, bits)), unfinished = count, n = 2
  while unfinished > 0 {
    var term = Ball.whole(1, bits).over(Integer.from_int(n).pow(2 * first)), i = 0
    while i < unfinished and term.sign() is not none {
      sums[i] = sums[i].add(term)
      term = term.over_int(n * n)
      i += 1
    }

    // By the integral test, a term and all those after it come to at most n + 1 times that term.
    for edit sum in sums[i..unfinished] { sum = sum.widened(term.reach().mul_int(n + 1)) }
    unfinished = i
    n += 1
  }

  sums
}
