fn chain() -> Tree {
  Tree().moved(:horn, :rime).moved(:s1, :horn).moved(:s2, :horn)
}

fn children(tree: Tree, hub: Site) -> List<Site> {
  tree.order.filter(site => tree.parent(site) == hub)
}

test "a branch takes everything below it along" {
  expect chain().way_home(:s1) == [:s1, :horn, :rime, :observatory]
  after = chain().moved(:tor, :beacon).moved(:horn, :tor)
  expect after.way_home(:s1) == [:s1, :horn, :tor, :beacon, :observatory]
  expect after.branch(:tor) == [:tor, :horn, :s1, :s2] and after.branch(:rime) == [:rime]
  expect after.differences(chain()) == [:tor, :horn]
}

test "a site goes ahead of the sibling that's named, or else last" {
  expect children(chain().moved(:t1, :horn), :horn) == [:s1, :s2, :t1]
  expect children(chain().moved(:t1, :horn, before: :s2), :horn) == [:s1, :t1, :s2]
  expect children(chain().moved(:s2, :horn, before: :s1), :horn) == [:s2, :s1]
}
