test "a height is rounded down each way" {
  scale = Integer.from_int(10)
  height = to_binary(Integer.from_int(141), scale)
  expect height == binary_of_whole(14) + binary_of_whole(1) / 10
  expect whole_of_binary(height) == 14 and from_binary(height, scale) == Integer.from_int(140)
  expect from_binary(height + 1, scale) == Integer.from_int(141)
}
