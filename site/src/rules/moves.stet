// Which moves are allowed, and what stands in the way of the others.
import json { Json }
import ./radio { capacity, has_sight }
import ./sites { Hub, Site }
import ./tree { Tree, is_set_by_parents, reroutes }

// Pointing one site's antenna at a new parent.
pub data Move { site: Site, parent: Hub }
pub Move is Json

// Each site has one link, to its parent, so `sender` names the link that would be overloaded.
pub type Obstacle = makes_loop | no_sight | overload(sender: Site, needed: Int, limit: Int)

// The kbit/s on the link from `sender` to its parent.
pub fn load(tree: Tree, sender: Site) -> Int {
  Site.all.sum(site => if tree.relies_on(site, sender) { site.kind.rate } else { 0 })
}

// The most that the link from `sender` to its parent can carry.
pub fn limit(tree: Tree, sender: Site) -> Int { capacity(sender, tree.parent(sender)) }

// How full the fullest repeater's link is, rounded up.
pub fn fullest_percent(tree: Tree) -> Int {
  percents = sites.repeaters.map(site => (load(tree, site) * 100).ceil_div(limit(tree, site)))
  percents.max() else panic("there are repeaters")
}

// Whether every link of the whole network has line of sight and room for its data.
pub fn is_sound(tree: Tree) -> Bool {
  Site.all.all(site => {
    site == :observatory
      or (has_sight(site, tree.parent(site)) and load(tree, site) <= limit(tree, site))
  })
}

// Returns none if the move is allowed. Of several overloaded links, it names the one that's
// farthest over its limit.
pub fn obstacle(tree: Tree, move: Move) -> Obstacle? {
  spec loops = tree.relies_on(move.parent, move.site)
  spec sees = has_sight(move.site, move.parent)
  claim (result is none)
    == (not loops and sees and has_room(tree.moved(move.site, move.parent), move.site))

  // The obstacle that's named is really there.
  claim (result is some(:makes_loop)) == loops
  claim (result is some(:no_sight)) == (not loops and not sees)
  claim if result is some(:overload(sender, needed, most)) {
    moved = tree.moved(move.site, move.parent)
    moved.relies_on(move.site, sender)
      and needed == load(moved, sender)
      and most == limit(moved, sender)
      and needed > most
  }

  if tree.relies_on(move.parent, move.site) { return :makes_loop }
  if not has_sight(move.site, move.parent) { return :no_sight }

  after = tree.moved(move.site, move.parent)
  overloaded = Site.all.filter(via => {
    via != :observatory and after.relies_on(move.site, via) and load(after, via) > limit(after, via)
  })

  worst = try overloaded.max_by(via => load(after, via) - limit(after, via))
  :overload(sender: worst, needed: load(after, worst), limit: limit(after, worst))
}

// Whether each link on a site's way home can carry its load.
spec fn has_room(tree: Tree, site: Site) -> Bool {
  every via in Site.all {
    if via != :observatory and tree.relies_on(site, via) {
      load(tree, via) <= capacity(via, tree.parent(via))
    }
  }
}

// Makes a move, or fails with its obstacle.
pub fn make(tree: Tree, move: Move) -> Tree {
  claim succeeds == (obstacle(tree, move) is none)
  claim if fails Obstacle(named) { obstacle(tree, move) == named }
  claim if succeeds { result == tree.moved(move.site, move.parent) }

  // Only the way home is looked at, and yet no link anywhere is left blocked or overloaded.
  claim if succeeds and is_sound(tree) { is_sound(result) }

  if obstacle(tree, move) is some(found) { fail found }
  after = tree.moved(move.site, move.parent)
  proof stays_sound(tree, after, move.site)
  after
}

proof fn stays_sound(tree: Tree, after: Tree, top: Site) {
  require not tree.relies_on(after.parent(top), top)
  require has_sight(top, after.parent(top)) and has_room(after, top)
  require every other: Site { other == top or after.parent(other) == tree.parent(other) }
  claim if is_sound(tree) { is_sound(after) }

  if not is_sound(tree) { return }
  prove every via in Site.all { via == :observatory or load(after, via) <= limit(after, via) } by {
    if not after.relies_on(top, via) { adds_no_load(tree, after, top, via) }
  }
}

// A move adds nothing to a link that isn't on its way home.
proof fn adds_no_load(tree: Tree, after: Tree, top: Site, via: Site) {
  require not tree.relies_on(after.parent(top), top) and not after.relies_on(top, via)
  require every other: Site { other == top or after.parent(other) == tree.parent(other) }
  claim load(after, via) <= load(tree, via)

  reroutes(tree, after, top, top, via)
  prove every site: Site {
    if after.relies_on(site, via) { tree.relies_on(site, via) }
  } by {
    reroutes(tree, after, top, site, via)
  }
}

// In a sound network, any move that's been made can be undone.
pub proof fn can_turn_back(tree: Tree, after: Tree, move: Move, back: Move) {
  require is_sound(tree) and not tree.relies_on(move.parent, move.site)
  require after == tree.moved(move.site, move.parent)
  require back == Move { site: move.site, parent: tree.parent(move.site) }
  claim obstacle(after, back) is none and after.moved(back.site, back.parent) == tree

  reroutes(tree, after, move.site, back.parent, move.site)
  is_set_by_parents(after.moved(back.site, back.parent), tree)
}
