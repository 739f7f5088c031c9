test "bearings go clockwise from north" {
  expect crater.bearing_to(Place(0.0, 2.0)) == 0.0
  expect crater.bearing_to(Place(2.0, 0.0)).is_near(90.0, 0.001)
  expect crater.bearing_to(Place(-2.0, 2.0)).is_near(315.0, 0.001)
  expect Place(1.0, 1.0).distance_to(Place(4.0, 5.0)) == 5.0
}

test "the crater is a hollow in the highest ground" {
  rim = height(Place(0.75, 0.0))
  expect height(crater) < rim - 300.0
  expect Hill.all.all(hill => height(hill.peak) < rim - 1000.0)
}

test "the north flank lies on both sides of north" {
  expect flank_at(Place(-1.0, 5.0)) == :north and flank_at(Place(1.0, 5.0)) == :north
  expect flank_at(Place(5.0, 0.1)) == :northeast and flank_at(Place(5.0, -0.1)) == :southeast
  expect flank_at(Place(-5.0, 0.1)) == :northwest and flank_at(Place(-5.0, -0.1)) == :southwest
}

test "ground is named for the cone, a hill or a flank" {
  expect landform(Place(1.0, 1.0)) == "the summit cone"
  expect landform(Place(-5.0, 3.0)) == "the shoulder of Rime Ridge"
  expect landform(Place(3.0, -3.0)) == "the southeast flank"
}
