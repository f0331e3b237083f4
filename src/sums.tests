fn exactly(sum: Int) -> Sums { Sums { low: sum, high: sum, stride: 0 } }

test "an estimate keeps the range and the stride of its sums" {
  both = exactly(45_000).union(exactly(5_000))
  expect both.allows(each(5_000, 45_000))
  expect not both.allows(each(4_999, 5_001, 25_000, 85_000))
  expect both.plus(100, 5_099) is none
}

test "no sum within the total is left out" (sums: [u8; 3], amount: u8, total: u8) {
  all = exactly(sums[0]).union(exactly(sums[1])).union(exactly(sums[2]))
  for sum in sums {
    if Int(sum) + amount > total { continue }
    expect all.plus(amount, total) is some(after) and after.allows(Int(sum) + amount)
  }
}

test "an estimate leaves out the widest stretch that has no sums" {
  var all: Estimate? = none
  for sum in each([0, 3, 900, 901], [901, 0, 900, 3], [900, 901, 3, 0]) {
    all = widened(all, exactly(sum))
  }

  both = all else panic("it has sums")
  expect both.allows(each(0, 3, 900, 901))
  expect not both.allows(each(4, 450, 899))
}
