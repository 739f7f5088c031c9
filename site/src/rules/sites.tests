test "the instruments share 100 points of coverage" {
  expect instruments.sum(site => site.kind.points) == 100
}

test "every flank has each kind of instrument" {
  codes = Flank.all.map(flank => {
    instruments.filter(site => site.flank() == flank).map(site => site.code).join(" ")
  })

  expect codes == ["S1 S2 T1 G1", "S3 S4 T2 G2", "S5 T3 G3", "S6 T4 G4", "S7 T5 G5", "S8 T6 G6"]
}
