fn step_text(height: Size) -> Text { "{default_step(height)}" }

test step_text {
  0           => "0.50"
  10_000      => "0.14"
  100_000_000 => "0.06"
}
