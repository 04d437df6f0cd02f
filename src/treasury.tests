test "equal power earns equal pay, and the odd coin is carried forward" {
  expect share_out(1000, [10, 10, 9, 7], 19)
    == Payout { powers: [4, 4, 4, 0], coins: [333, 333, 333, 0], remainder: 1 }
}

test "a bloc with a majority of its own takes everything" {
  expect share_out(1001, [13, 14], 14) == Payout { powers: [0, 2], coins: [0, 1001], remainder: 0 }
}

test "a treasury too small to share is carried forward whole" {
  expect share_out(2, [9, 9, 9], 14) == Payout { powers: [2, 2, 2], coins: [0, 0, 0], remainder: 2 }
}
