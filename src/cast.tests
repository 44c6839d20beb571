const orders_of_seven = 16 * 15 * 14 * 13 * 12 * 11 * 10

// Counts the orders that come before this one, with the last of the roles as the highest digit.
fn rank(roles: [Role]) -> Int {
  var total = 0
  for i, role in reverse roles {
    total = total * (16 - i) + Int(role) - roles[..i].count(earlier => Int(earlier) < Int(role))
  }

  total
}

test "the seed can be worked out from the first seven strangers" (seed: u64) {
  inverse = 10_063_631
  expect scatter * inverse % orders_of_seven == 1
  expect i128(rank(queue(seed)[..7]) * inverse % orders_of_seven) == i128(seed) % orders_of_seven
}

test "neighbouring seeds send different people" {
  var seen = Set<List<Role>>()
  for seed in 0..20_000 { seen.add(copy queue(u64(seed))[..7]) }
  expect seen.size == 20_000
}

test "nobody is in all of the first ten stories, or in none" {
  for role in Role.all {
    expect 2
      <= List.filled_by(10, seed => queue(u64(seed))).count(roles => roles[..7].has(role))
      <= 8
  }
}
