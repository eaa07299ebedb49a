// Why the upper half of a long multiplication is near the whole product.
part of fixed

spec fn is_rounded_down(rounded: Int, exact: Int) -> Bool {
  rounded * weight(1) <= exact < (rounded + 1) * weight(1)
}

// Column k of that half, as far as word `end` of a.
spec fn diagonal(a: [Int], b: [Int], k: Int, end: Int) -> Int {
  if k < 0 or end <= k or end > a.size or b.size != a.size { return 0 }
  diagonal(a, b, k, end - 1) + a[end - 1] * b[a.size + k - end]
}

// What its first `count` columns come to, with just the first `rows` words of a.
spec fn kept(a: [Int], b: [Int], count: Int, rows: Int) -> Int {
  if count <= 0 { return 0 }
  kept(a, b, count - 1, rows) + diagonal(a, b, count - 1, rows) * weight(count - 1)
}

// What the lower half has of the first `rows` words of a.
spec fn omitted(a: [Int], b: [Int], rows: Int) -> Int {
  if rows <= 0 or rows > a.size { return 0 }
  omitted(a, b, rows - 1) + a[rows - 1] * total(b, a.size - rows) * weight(rows - 1)
}

proof fn kept_columns_are_near(
  a: [Int],
  c: [Int],
  b: [Int],
  d: [Int],
  sign: Int,
  n: Int,
  rounded: Int,
) {
  require n >= 1, a.size == n, b.size == n, c.size == n, d.size == n, -1 <= sign <= 1
  require is_rounded_down(rounded, kept(a, c, n, n) + sign * kept(b, d, n, n))
  claim if are_carried(a) and are_carried(b) and are_carried(c) and are_carried(d) {
    exact = total(a, n) * total(c, n) + sign * total(b, n) * total(d, n)
    is_near(rounded * weight(n), exact, 2 * n * weight(n))
  }

  columns_hold_product(a, c, n)
  columns_hold_product(b, d, n)
  both = kept(a, c, n, n) + sign * kept(b, d, n, n)
  mul_monotonic(rounded * weight(1), both, weight(n - 1))
}

// Each word of a but the last leaves out less than an ulp.
proof fn columns_hold_product(a: [Int], b: [Int], n: Int) {
  require n >= 1, a.size == n, b.size == n
  claim if are_carried(a) and are_carried(b) {
    0 <= total(a, n) * total(b, n) - kept(a, b, n, n) * weight(n - 1) <= (n - 1) * weight(n)
  }

  halves_make_product(a, b, n, n)
  if are_carried(a) and are_carried(b) { little_is_omitted(a, b, n - 1) }
}

proof fn halves_make_product(a: [Int], b: [Int], n: Int, rows: Int) {
  require a.size == n, b.size == n, 0 <= rows <= n
  decreases rows
  claim total(a, rows) * total(b, n) == kept(a, b, n, rows) * weight(n - 1) + omitted(a, b, rows)

  if rows == 0 {
    prove every count in 0..=n { kept(a, b, count, 0) == 0 }
  } else {
    halves_make_product(a, b, n, rows - 1)
    one_more_row(a, b, n, n, rows - 1)
  }
}

proof fn one_more_row(a: [Int], b: [Int], n: Int, count: Int, i: Int) {
  require a.size == n, b.size == n, 0 <= i < n, 0 <= count
  decreases count
  claim (kept(a, b, count, i + 1) - kept(a, b, count, i)) * weight(n - 1)
    == a[i] * weight(i) * (total(b, n - 1 - i + min(count, i + 1)) - total(b, n - 1 - i))

  if count == 0 { return }
  k = count - 1
  one_more_row(a, b, n, k, i)
  if k <= i {
    j = n - 1 + k - i
    weights_multiply(k, n - 1)
    weights_multiply(i, j)
    prove diagonal(a, b, k, i + 1) == diagonal(a, b, k, i) + a[i] * b[j]
  }
}

proof fn little_is_omitted(a: [Int], b: [Int], rows: Int) {
  require 0 <= rows < a.size == b.size
  require are_carried(a), are_carried(b)
  decreases rows
  claim 0 <= omitted(a, b, rows) <= rows * weight(a.size)

  if rows == 0 { return }
  little_is_omitted(a, b, rows - 1)
  count = a.size - rows
  total_fits(b, count)
  weights_multiply(count + 1, rows - 1)
}

proof fn weights_multiply(i: Int, j: Int) {
  require i >= 0, j >= 0
  claim weight(i + j) == weight(i) * weight(j)
}

proof fn total_fits(words: [Int], count: Int) {
  require 0 <= count <= words.size, every i in 0..count { 0 <= words[i] <= fixed_word_mask }
  decreases count
  claim 0 <= total(words, count) < weight(count)

  if count == 0 { return }
  total_fits(words, count - 1)
}
