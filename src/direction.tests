test "rough logarithms" (top: u64) {
  x = F64(top) / 4.0 + 0.25
  expect (rough_logs(splat(x))[0] - x.ln()).abs() < 1.0e-14
}
