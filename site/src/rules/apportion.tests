import decimal

type Weight = Int where 0 <= it <= 1440

test split {
  100, [1, 1, 1] => [34, 33, 33]
  101, [1, 1, 1] => [34, 34, 33]

  // The exact shares are 14.29, 28.57 and 57.14, so the middle one lost the most.
  100, [1, 2, 4] => [14, 29, 57]
  1, [0, 1, 1]   => [0, 1, 0]
  0, [3, 4]      => [0, 0]
}

test "the parts are the ones that std gives" (amount: u32, drawn: List<Weight>) {
  weights = drawn.map(weight => Int(weight))
  expected = decimal.split_by_weights(amount, weights) else return
  expect split(amount, weights) == expected
}
