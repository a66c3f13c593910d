fn covers(whole: [Event], part: [Event]) -> Bool { Signature.of(whole).covers(Signature.of(part)) }

test "a signature tells patterns apart by an event, or by the order of the same few events" {
  expect not covers([1, 2, 3], [4])
  expect not covers([0, 1, 2, 3], [0, 2, 1])
  expect not covers([0, 1, 0, 1, 0, 1, 0], [0, 0, 0, 1, 1, 1])
  expect covers([0, 1, 0, 1, 0, 1, 0], [0, 0, 1, 0, 1, 0])
}
