import ./as_built { as_built }

test "with nothing down, every flank is watched" {
  whole = Coverage(as_built, [])
  expect whole.percent() == 100 and whole.flanks(:watched) == Flank.all
}

test "without Rime Ridge, three flanks go unwatched" {
  left = Coverage(as_built, [:rime])
  expect left.lost() == 5 * 8 + 4 * 4 + 3 * 2 and left.silent_instruments().size == 12
  expect left.flanks(:unwatched) == [:north, :northeast, :northwest]
  expect left.watch(:southeast) == :watched
}

test "a flank is thin without a seismometer, or with nothing else" {
  expect Coverage(as_built, [:s1]).watch(:north) == :watched
  expect Coverage(as_built, [:s1, :s2]).watch(:north) == :thin
  expect Coverage(as_built, [:t1, :g1]).watch(:north) == :thin
}

test "failures along one route aren't counted twice" {
  expect Coverage(as_built, [:horn, :raven, :s3, :horn]).lost() == 4 * 8 + 3 * 4 + 2
}

test "without the observatory, nothing is heard" {
  left = Coverage(as_built, [:observatory])
  expect left.percent() == 0 and left.flanks(:unwatched) == Flank.all
}

test "repeaters are ranked by the coverage that their loss would cost" {
  ranked = rank_repeaters(as_built).map(loss => "{loss.repeater.name} {loss.left.lost()}")
  expect ranked.join(", ")
    == "rime 62, horn 46, raven 26, mill 26, goat 16, beacon 12, cinder 10, tor 6"
}
