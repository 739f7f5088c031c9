fn chain() -> Tree {
  Tree().moved(:horn, :rime).moved(:s1, :horn).moved(:s2, :horn)
}

test "a branch takes everything below it along" {
  expect chain().way_home(:s1) == [:s1, :horn, :rime, :observatory]
  after = chain().moved(:tor, :beacon).moved(:horn, :tor)
  expect after.way_home(:s1) == [:s1, :horn, :tor, :beacon, :observatory]
  expect after.branch(:tor) == [:tor, :horn, :s1, :s2] and after.branch(:rime) == [:rime]
  expect after.differences(chain()) == [:tor, :horn]
}
