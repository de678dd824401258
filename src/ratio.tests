// The most that a plan can cost: seven joins of 10^12 rows.
const dearest = 7_000_000_000_000

test "a ratio is rounded up, so only a best plan shows 1000" {
  expect thousandths(5090, 790) == 6437
  expect thousandths(0, 0) == 1000 and thousandths(dearest, dearest) == 1000
  expect thousandths(dearest, dearest - 1) == 1001
}

test "a ratio that's a whole number of thousandths isn't rounded" {
  expect thousandths(2, 1) == 1500
  expect thousandths(dearest, 0) == 7_000_000_000_001_000
}
