import ./moves { Move }

test "a step says so if its antenna will be turned again" {
  steps = procedure.steps([Move { site: :s8, parent: :tor }, Move { site: :s8, parent: :beacon }])
  expect details(steps[0], steps)[3].1
    == "This is temporary. The antenna is turned again in step 2."
  expect details(steps[1], steps).size == 3
  expect heading(steps[1]) == "At S8 Moraine, turn the antenna from Far Tor to Old Beacon."
}

test "a tilt too small to set is called level" {
  expect aim(:cinder, :mill) == "268° true, level, 11.8 km"
  expect aim(:observatory, :rime) == "014° true, 7.1° up, 10.7 km"
}
