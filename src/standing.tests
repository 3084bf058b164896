test "a cook's own ticks come before those that carry, and none comes twice" {
  history = CookHistory { ruled_out: [1, 2], adopted: [], tested: [3] }
  standing = Standing { ticks: [4, 2], history }
  expect standing.ruled_out() == [4, 2, 1] and standing.ruled_out([5, 4, 5]) == [4, 2, 5, 1]
}

test "a change is left unless it's ticked now, ticked before or tested" {
  history = CookHistory { ruled_out: [1], adopted: [], tested: [2] }
  standing = Standing { ticks: [3], history }
  changes = [1, 2, 3, 4].map(id => Change { id, name: "Change" })
  expect standing.has_any_left(changes) and not standing.has_any_left(changes, [4])
  expect not standing.has_any_left(changes[..3])
}
