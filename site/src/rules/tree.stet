// Who sends to whom. A Tree can't hold a loop, but it knows nothing of hills or data rates.
import ./sites { Hub, Site }

// `parents` and `depths` have an entry for each site.
pub type Tree { parents: List<Hub>, depths: List<Size> }
  claim @parents.size == Site.all.size and @depths.size == Site.all.size
  claim @depths[Int(Site.observatory)] == 0
  // Each site is one hop farther from home than its parent, so every route ends at the observatory.
  claim every site: Site {
    site == :observatory or @depths[Int(site)] == @depths[Int(@parents[Int(site)])] + 1
  }

// The tree in which every site sends straight to the observatory.
pub fn Tree.new() -> Tree {
  Tree {
    parents: List<Hub>.filled(Site.all.size, :observatory),
    depths: Site.all.map(site => if site == :observatory { Size(0) } else { Size(1) }),
  }
}

// The observatory is its own parent.
pub fn Tree.parent(self, site: Site) -> Hub { @parents[Int(site)] }

pub fn Tree.hops(self, site: Site) -> Size { @depths[Int(site)] }

// Whether the way home from `site` goes through `via`, which may be the site itself.
pub fn Tree.relies_on(self, site: Site, via: Site) -> Bool {
  decreases @hops(site)
  claim terminates
  claim if result { site == via or @hops(via) < @hops(site) }
  claim if via == :observatory { result }

  site == via or (site != :observatory and @relies_on(@parent(site), via))
}

// A site and everything below it.
pub fn Tree.branch(self, top: Site) -> List<Site> { Site.all.filter(site => @relies_on(site, top)) }

// The sites that a reading passes, from its own to the observatory.
pub fn Tree.way_home(self, site: Site) -> List<Site> {
  claim every via: Site { result.has(via) == @relies_on(site, via) }

  Site.all.filter(via => @relies_on(site, via)).sorted_by(via => -@hops(via))
}

// The sites whose antennas point somewhere else in `other`.
pub fn Tree.differences(self, other: Tree) -> List<Site> {
  Site.all.filter(site => @parent(site) != other.parent(site))
}

// The tree with `top` and its whole branch under `parent`.
pub fn Tree.moved(self, top: Site, parent: Hub) -> Tree {
  require not @relies_on(parent, top)
  claim never panics except ["deep recursion"]
  claim if parent == @parent(top) { result == self }
  claim every site: Site {
    result.parent(site) == if site == top { parent } else { @parent(site) }
  }

  prove every site: Site { @hops(site) <= Site.all.size } by { is_near(self, site) }
  var parents = copy @parents
  parents[Int(top)] = parent
  shift = @hops(parent) + 1 - @hops(top)
  depths = Site.all.map(site => Size(@hops(site) + if @relies_on(site, top) { shift } else { 0 }))
  Tree { parents, depths }
}

// Each hop of a route is to a site that's nearer home, so no route is longer than there are sites.
proof fn is_near(tree: Tree, site: Site) {
  decreases tree.hops(site)
  claim tree.hops(site) <= tree.depths.count(depth => depth < tree.hops(site))

  if site != :observatory { is_near(tree, tree.parent(site)) }
}

// A move reroutes everything in the branch through its new parent, and reroutes nothing else.
pub proof fn reroutes(tree: Tree, after: Tree, top: Site, site: Site, via: Site) {
  require not tree.relies_on(after.parent(top), top)
  require every other: Site { other == top or after.parent(other) == tree.parent(other) }
  decreases after.hops(site)
  claim after.relies_on(site, via)
    == if tree.relies_on(site, top) {
      (tree.relies_on(site, via) and tree.relies_on(via, top))
        or tree.relies_on(after.parent(top), via)
    } else {
      tree.relies_on(site, via)
    }

  if site != :observatory { reroutes(tree, after, top, after.parent(site), via) }
}

// Two trees with the same parents are the same tree.
pub proof fn is_set_by_parents(a: Tree, b: Tree) {
  claim (a == b) == (every site: Site { a.parent(site) == b.parent(site) })

  if every site: Site { a.parent(site) == b.parent(site) } {
    prove every site: Site { a.hops(site) == b.hops(site) } by { is_as_deep(a, b, site) }
    prove every i in 0..Site.all.size {
      a.parents[i] == b.parents[i] and a.depths[i] == b.depths[i]
    }
  }
}

proof fn is_as_deep(a: Tree, b: Tree, site: Site) {
  require every other: Site { a.parent(other) == b.parent(other) }
  decreases a.hops(site)
  claim a.hops(site) == b.hops(site)

  if site != :observatory { is_as_deep(a, b, a.parent(site)) }
}
