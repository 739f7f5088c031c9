// The network as it was built, before any of the work in the field log. It grew outward from Rime
// Ridge, so a dozen instruments depend on that one mast.
import ./sites { Hub, Site }
import ./tree { Tree }

const senders: List<(Hub, List<Site>)> = [
  (:observatory, [:rime, :mill, :beacon]),
  (:rime, [:s8, :g6, :tor, :horn]),
  (:tor, [:t6, :g1]),
  (:horn, [:s1, :s2, :t1, :raven]),
  (:raven, [:s3, :s4, :t2, :t3, :g2]),
  (:mill, [:s6, :g5, :goat]),
  (:goat, [:t4, :g4, :cinder]),
  (:cinder, [:s5, :g3]),
  (:beacon, [:s7, :t5]),
]

pub const as_built = build()

// The order in which the outline first lists the sites.
pub const first_order: List<Site> =
  [Site.observatory] + senders.flat_map(((_, children)) => children)

fn build() -> Tree {
  var built = Tree()
  for (hub, children) in senders {
    for child in children { built = built.moved(child, hub) }
  }

  built
}
