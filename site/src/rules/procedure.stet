// The order in which a crew repoints antennas, to turn the network in the field into a plan.
import ./coverage { Coverage }
import ./moves { Move }
import ./sites { Site }
import ./tree { Tree, reroutes }

const usual_attempts = 8

// The network that these moves would leave, or none if any of them would be refused.
pub fn replay(start: Tree, work: [Move]) -> Tree? {
  // A crew can stop after any step, and leave no link blocked or overloaded.
  claim if moves.is_sound(start) and result is some(field) { moves.is_sound(field) }

  last = work.last() else return copy start
  before = try replay(start, work[..work.size - 1])
  moves.make(before, last) catch _ { return none }
}

pub spec fn leads_to(start: Tree, work: [Move], goal: Tree) -> Bool { replay(start, work) == goal }

// Replaying goes on from wherever the first move leaves off.
pub proof fn goes_on(start: Tree, work: [Move]) {
  require work.size > 0 and moves.obstacle(start, work[0]) is none
  decreases work.size
  claim replay(start, work) == replay(start.moved(work[0].site, work[0].parent), work[1..])

  if work.size > 1 { goes_on(start, work[..work.size - 1]) }
}

// The moves that made a plan always lead to it, but they include the engineer's second thoughts.
// This looks for a better way there, and only accepts one that replays.
pub fn tidy(start: Tree, work: [Move], goal: Tree, attempts: Size = usual_attempts) -> List<Move> {
  proved require leads_to(start, work, goal)
  claim leads_to(start, result, goal)

  direct(start, goal, attempts: attempts) else pruned(start, work, goal)
}

// Looks for an order that turns each antenna just once.
pub fn direct(start: Tree, goal: Tree, attempts: Size = usual_attempts) -> List<Move>? {
  claim if result is some(work) { leads_to(start, work, goal) }

  var stranded = List<Site>()
  for _ in 0..attempts {
    work = without_detours(start, goal, stranded)
    reached = replay(start, work) else panic("only allowed moves are chosen")
    if reached == goal { return work }
    stranded.extend(reached.differences(goal))
  }

  none
}

// Repoints each antenna just once, and stops short if full links leave no way to go on. The sites
// that earlier attempts have most often left `stranded` come first, before their links fill up.
// Next are moves onto a finished route, so that a site isn't put behind an antenna that's still to
// be turned. Then small branches go before large ones, which gets sites out of a branch before that
// goes dark.
fn without_detours(start: Tree, goal: Tree, stranded: [Site]) -> List<Move> {
  var field = copy start, work = List<Move>()
  loop {
    pending = field.differences(goal)
    wanted = pending.map(site => Move { site, parent: goal.parent(site) })
    allowed = wanted.filter(move => moves.obstacle(field, move) is none)
    next = allowed.min_by(move => {
      urgency = stranded.count(site => site == move.site)
      is_route_unfinished = pending.any(site => field.relies_on(move.parent, site))
      (-urgency, is_route_unfinished, field.branch(move.site).size)
    }) else return work

    field = field.moved(next.site, next.parent)
    work.push(next)
  }
}

// Drops moves for as long as the rest still lead to the goal.
pub fn pruned(start: Tree, work: [Move], goal: Tree) -> List<Move> {
  proved require leads_to(start, work, goal)
  decreases work.size
  claim leads_to(start, result, goal)

  for i in 0..work.size {
    if replay(start, work[..i]) == goal { return pruned(start, work[..i], goal) }
    shorter = work[..i] + work[i + 1..]
    if replay(start, shorter) == goal { return pruned(start, shorter, goal) }
  }

  work
}

// `before` is the network as the crew finds it when they begin the step.
pub data Step { key number: Int, move: Move, before: Tree }

// While an antenna is being turned, its site is offline, and so is everything that sends through
// it.
pub fn Step.left(self) -> Coverage {
  claim result.silent == Site.all.filter(site => @before.relies_on(site, @move.site))

  // No site is said to report while its parent is offline, and none is offline without a cause.
  claim every site: Site {
    result.is_silent(site)
      == (site == @move.site or (site != :observatory and result.is_silent(@before.parent(site))))
  } by {
    parent = @before.parent(site)
    prove Site.all[Int(site)] == site and Site.all[Int(parent)] == parent
  }

  Coverage(@before, [@move.site])
}

// A step doesn't touch the way home of any site that it leaves off its list.
pub proof fn spares_the_unlisted(step: Step, after: Tree, site: Site, via: Site) {
  require not step.before.relies_on(step.move.parent, step.move.site)
  require after == step.before.moved(step.move.site, step.move.parent)
  claim step.left().is_silent(site)
    or after.relies_on(site, via) == step.before.relies_on(site, via)

  reroutes(step.before, after, step.move.site, site, via)
}

// The numbers go on from the `done` steps that came before.
pub fn steps(start: Tree, work: [Move], done: Size = 0) -> List<Step> {
  claim result.size == work.size
  claim every i in 0..work.size {
    result[i].number == done + i + 1
      and result[i].move == work[i]
      and replay(start, work[..i]) == result[i].before
  }

  List.filled_by(work.size, i => {
    before = replay(start, work[..i]) else panic("a procedure's moves are never refused")
    Step { number: done + i + 1, move: work[i], before }
  })
}
