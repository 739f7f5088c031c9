// An arrangement of the network, whether it's the working plan, a saved one or the field's.
import json { Json }
import ./as_built { as_built, first_order }
import ./moves { Move }
import ./procedure
import ./sites { Site }
import ./tree { Tree }

part proofs/plan

// The outline lists siblings as they come in `order`. `work` has moves that would lead here from
// the network as built, whatever the crew has really done.
pub type Plan {
  pub readonly tree: Tree,
  pub readonly order: List<Site>,
  pub readonly work: List<Move>,
}
  // Whatever is done to a plan, all its links have line of sight and none is overloaded.
  claim moves.is_sound(@tree)
  // Each step of the work is an allowed move, and the last one leaves exactly this plan.
  claim procedure.leads_to(as_built, @work, @tree)
  // No site is ever lost from the outline, or listed twice.
  claim lists_each_once(@order)

pub fn Plan.new() -> Plan { Plan { tree: as_built, order: first_order, work: [] } }

pub fn Plan.children(self, hub: Site) -> List<Site> {
  @order.filter(site => site != hub and @tree.parent(site) == hub)
}

// Whether two plans have the same outline, however each was reached. Their `order` and `work` may
// still differ.
pub fn Plan.is_same_as(self, other: Plan) -> Bool {
  claim result
    == ((every site: Site { @tree.parent(site) == other.tree.parent(site) })
      and (every hub: Site { @children(hub) == other.children(hub) }))

  Site.all.all(
    site => @tree.parent(site) == other.tree.parent(site)
      and @children(site) == other.children(site)
  )
}

// Moves a branch and lists it just ahead of `before`, or else last. It fails with an Obstacle.
pub fn Plan.move(edit self, move: Move, before: Site? = none) {
  claim succeeds == (moves.obstacle(old @tree, move) is none)
  claim if fails moves.Obstacle(named) { moves.obstacle(old @tree, move) == named }
  claim if fails { identical(self, old self) }
  claim if succeeds { @tree == (old @tree).moved(move.site, move.parent) }

  // A move that only reorders the outline leaves the crew's steps as they were.
  claim if move.parent == (old @tree).parent(move.site) { @work == old @work }

  // All the other sites keep their order, inside the branch and out of it.
  claim @order.filter(site => site != move.site) == (old @order).filter(site => site != move.site)

  // The branch lands just ahead of `before` if that's one of its new siblings, and otherwise last.
  // Apart from that, every hub has the same children in the same order.
  claim if succeeds {
    every hub: Site {
      stayed = without((old self).children(hub), move.site)
      @children(hub) == if hub == move.parent { placed(stayed, move.site, before) } else { stayed }
    }
  }

  spec former = self
  next_sibling = @children(move.parent).first_where(site => site == before)
  after = moves.make(@tree, move)
  if after != @tree { @work = procedure.tidy(as_built, @work + [move], after) }
  @tree = after
  @order = relisted(@order, move.site, next_sibling)
  proof lands(former, self, move, before, next_sibling)
}

spec fn without(listed: [Site], gone: Site) -> [Site] { listed.filter(site => site != gone) }

spec fn placed(listed: [Site], added: Site, before: Site?) -> [Site] {
  place = listed.find_where(site => site == before) else listed.size
  listed[..place] + [added] + listed[place..]
}

fn lists_each_once(order: [Site]) -> Bool {
  Site.all.all(site => order.count(other => other == site) == 1)
}

pub fn relisted(order: [Site], moved: Site, before: Site?) -> List<Site> {
  claim if lists_each_once(order) { lists_each_once(result) }
  claim result.filter(site => site != moved) == order.filter(site => site != moved)
  claim result == placed(without(order, moved), moved, before)

  var others = order.filter(site => site != moved)
  others.insert(others.find_where(site => site == before) else others.size, moved)
  others
}

// A plan as it's saved. Its work is replayed when it's read, so no saved text can break a rule.
pub data Recipe { work: List<Move>, order: List<Site> }
pub Recipe is Json

pub fn Plan.recipe(self) -> Recipe { Recipe { work: @work, order: @order } }

pub fn Recipe.plan(self) -> Plan? {
  if not lists_each_once(@order) { return none }
  Plan { tree: try procedure.replay(as_built, @work), order: @order, work: @work }
}

// A recipe that breaks a rule counts as unreadable.
pub fn read_recipe(text: Str) -> Recipe? {
  recipe = try json.try_decode<Recipe>(text)
  if recipe.plan() is none { none } else { recipe }
}

pub proof fn reads_back(plan: Plan) {
  claim if plan.recipe().plan() returns restored { restored == plan }
}
