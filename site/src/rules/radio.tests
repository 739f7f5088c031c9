import ./sites { hubs }

test "the summit hides the far side of the volcano from the observatory" {
  expect has_sight(:rime, :observatory)
  expect not has_sight(:raven, :observatory)
  expect terrain.landform(tightest(:raven, :observatory).place) == "the summit cone"
}

test "sight is the same in both directions" {
  expect Site.all.all(a => Site.all.all(b => has_sight(a, b) == has_sight(b, a)))
}

test "no ridge slips between the samples of a profile" {
  for from in Site.all {
    for to in hubs {
      is_clear = profile(from, to, steps: 1999).all(sample => sample.ground <= sample.beam)
      expect has_sight(from, to) == is_clear
    }
  }
}

test "every instrument has a choice of hubs" {
  expect sites.instruments.filter(site => hubs.count(hub => has_sight(site, hub)) < 2) == []
}

test "a longer link carries less" {
  expect capacity(:mill, :observatory) == 160  // 4.9 km
  expect capacity(:g5, :beacon) == 160         // 8.01 km, which shows as 8.0
  expect capacity(:rime, :observatory) == 128  // 10.7 km
  expect capacity(:tor, :observatory) == 64    // 14.7 km
}

test "an antenna is aimed by its bearing and its tilt" {
  // The observatory is 2.6 km west of the ridge, 10.4 km south of it and 1,336 m lower.
  expect bearing(:rime, :observatory) == 194 and bearing(:observatory, :rime) == 14
  expect tilt(:rime, :observatory).is_near(-7.1, 0.05)
}
