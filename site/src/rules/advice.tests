import ./as_built { as_built }

test "following the advice never raises the worst loss, and comes to an end" {
  var current = as_built
  for _ in 0..20 {
    next = moves.make(current, best_move(current) else break)
    expect exposure(next)[0] <= exposure(current)[0]
    current = next
  }

  expect best_move(current) is none and exposure(current)[0] < 40
}
