test "windows fill each run in turn, and the last may have fewer" {
  runs = Runs(Shape(22, 96, 1), 100, 10)
  expect runs.centres == [Centres { first: 111, count: 8 }, Centres { first: 287, count: 2 }]
  expect runs.windows(1).centre(1) == 309
}
