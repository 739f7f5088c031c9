import ./as_built { as_built }

fn verdict(site: Site, parent: Hub) -> Obstacle? { obstacle(as_built, Move { site, parent }) }

test "the network as built is sound, and a dozen instruments depend on Rime Ridge" {
  expect is_sound(as_built) and not is_sound(Tree())
  expect as_built.branch(:rime).count(site => not site.is_hub()) == 12
  expect load(as_built, :rime) == 5 * 16 + 4 * 4 + 3 * 8
}

test "a site can't send to itself or to anything below it" {
  expect verdict(:rime, :rime) == :makes_loop
  expect verdict(:rime, :raven) == :makes_loop
  expect verdict(:observatory, :mill) == :makes_loop
}

test "a site can't send through the ground" { expect verdict(:raven, :observatory) == :no_sight }

test "the overloaded link may be the new one, or one farther on" {
  expect verdict(:mill, :beacon) is none
  expect verdict(:horn, :cinder) == :overload(sender: :horn, needed: 84, limit: 64)
  expect verdict(:s5, :raven) == :overload(sender: :rime, needed: 136, limit: 128)
}

test "a link may be filled exactly, and no further" {
  full = make(as_built, Move { site: :g3, parent: :raven })
  expect load(full, :rime) == 128
  expect make(full, Move { site: :s7, parent: :rime }) fails Obstacle.overload(:rime, 144, 128)

  // Data that's already on the full link isn't counted twice.
  expect obstacle(full, Move { site: :horn, parent: :tor }) is none
}

// A slow model, which sends each site's data home a hop at a time and then looks at every link.
fn works(parents: [Site]) -> Bool {
  var carried = List.filled(parents.size, 0)
  for site in Site.all {
    var at = site, hops = 0
    while at != :observatory {
      if hops > parents.size { return false }
      carried[Int(at)] += site.kind.rate
      at = parents[Int(at)]
      hops += 1
    }
  }

  Site.all[1..].all(site => {
    parent = parents[Int(site)]
    has_sight(site, parent) and carried[Int(site)] <= capacity(site, parent)
  })
}

test "a move is allowed exactly when the whole network would still work" (tries: List<(Site, u8)>) {
  var current = as_built
  for (site, choice) in tries {
    var parents: List<Site> = Site.all.map(other => Site.all[Int(current.parent(other))])
    var allowed = List<Hub>()
    for parent in sites.hubs {
      parents[Int(site)] = parent
      expect (obstacle(current, Move { site, parent }) is none)
        == (site != :observatory and works(parents))
      if site != :observatory and works(parents) { allowed.push(parent) }
    }

    if allowed.is_empty() { continue }
    current = make(current, Move { site, parent: allowed[Int(choice) % allowed.size] })
  }
}
