import ./as_built { as_built }
import ./moves { Move }
import ./plan { Plan }

test "a step says so if its antenna will be turned again" {
  steps = procedure.steps(as_built, [
    Move { site: :s8, parent: :tor },
    Move { site: :s8, parent: :beacon },
  ])
  expect details(steps[0], steps)[3].1
    == "This is temporary. The antenna is turned again in step 2."
  expect details(steps[1], steps).size == 3
  expect heading(steps[1]) == "At S8 Moraine, turn the antenna from Far Tor to Old Beacon."
}

test "a temporary step is still marked when the numbers don't start at 1" {
  work = [Move { site: :s8, parent: :tor }, Move { site: :s8, parent: :beacon }]
  steps = procedure.steps(as_built, work, done: 7)
  expect details(steps[0], steps)[3].1.ends_with("turned again in step 9.")
  expect details(steps[1], steps).size == 3
}

test "a tilt too small to set is called level" {
  expect aim(:cinder, :mill) == "268° true, level, 11.8 km"
  expect aim(:observatory, :rime) == "014° true, 7.1° up, 10.7 km"
}

// A slow model, which sends a reading home from each site, a hop at a time.
fn cut_off(parents: [Site], turned: Site) -> List<Text> {
  var codes = List<Text>()
  for site in Site.all {
    var at = site
    while at != turned and at != :observatory { at = parents[Int(at)] }
    if at == turned { codes.push(site.code) }
  }

  codes
}

test "a crew that follows the download loses just the sites that it lists" (
  tries: List<(Site, u8)>,
) {
  var planned = Plan()
  for (site, choice) in tries {
    allowed =
      sites.hubs.filter(parent => moves.obstacle(planned.tree, Move { site, parent }) is none)
    if allowed.is_empty() { continue }
    planned.move(Move { site, parent: allowed[Int(choice) % allowed.size] })
  }

  var parents: List<Site> = Site.all.map(site => Site.all[Int(Plan().tree.parent(site))])
  var expected = List<Text>()
  for move in planned.work {
    expected.push("   Offline: {cut_off(parents, move.site).join(", ")}")
    parents[Int(move.site)] = move.parent
  }

  download = document(Log(), Log().steps_to(planned))
  expect download.lines().filter(line => line.contains("Offline")).join("\n") == expected.join("\n")
}
