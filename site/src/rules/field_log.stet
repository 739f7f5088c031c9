// The work that the crew has done, and the network that it has left in the field.
import json { Json }
import time { Date }
import ./as_built { as_built, first_order }
import ./moves { Move, Obstacle }
import ./plan { Plan, Recipe }
import ./procedure { Step }
import ./sites { Site }
import ./tree { Tree }

part proofs/field_log

// If the move was a procedure's first step, `rest` has the others. The crew already holds that
// sheet, and a new search might put it in another order.
pub data Entry { move: Move, date: Date, rest: List<Move> = [] }
pub Entry is Json

pub type Refusal = blocked(Obstacle) | already_there

// An entry that would be refused if an earlier one were removed. `field` is the network that it
// would then start from.
pub data Conflict { index: Size, field: Tree, refusal: Refusal }

// `networks[n]` is the network in the field after n entries.
pub type Log { pub readonly entries: List<Entry>, pub readonly networks: List<Tree> }
  claim @networks.size == @entries.size + 1 and @networks[0] == as_built
  // Each entry is an allowed move that really turns an antenna, and nothing else changes the field.
  claim every i in 0..@entries.size { is_turned(@networks[i], @entries[i].move, @networks[i + 1]) }
  // Whatever is logged or removed, no link in the field is blocked or overloaded.
  claim every network in @networks { moves.is_sound(network) }

spec fn is_turned(before: Tree, move: Move, after: Tree) -> Bool {
  moves.obstacle(before, move) is none
    and before.parent(move.site) != move.parent
    and after == before.moved(move.site, move.parent)
}

pub fn Log.new() -> Log { Log { entries: [], networks: [as_built] } }

pub fn Log.network(self) -> Tree { @networks[@entries.size] }

// Adds an entry, or fails with a Refusal.
pub fn Log.add(edit self, entry: Entry) {
  spec obstacle = moves.obstacle(old @network(), entry.move)
  spec is_idle = (old @network()).parent(entry.move.site) == entry.move.parent
  claim succeeds == (obstacle is none and not is_idle)
  claim if fails Refusal(:blocked(named)) { obstacle == named }
  claim if fails Refusal(:already_there) { is_idle }
  claim if fails { identical(self, old self) } else { @entries == old @entries + [entry] }

  before = @network()
  after = moves.make(before, entry.move) catch found { fail Refusal.blocked(found) }
  if before.parent(entry.move.site) == entry.move.parent { fail Refusal.already_there }
  @entries.push(entry)
  @networks.push(after)
}

// The log as if one entry had never been made. It fails with the first Conflict, since it may
// neither drop a later entry nor keep one that breaks a rule.
pub fn Log.without(self, index: Size) -> Log {
  require index < @entries.size

  // Just that entry goes. The earlier ones are untouched, and the later keep their moves and dates.
  claim if succeeds {
    result.entries.size == @entries.size - 1
      and (every i in 0..index { result.entries[i] == @entries[i] })
      and (every i in index..result.entries.size {
        result.entries[i].move == @entries[i + 1].move
          and result.entries[i].date == @entries[i + 1].date
      })
  }

  // The last entry can always go, which is all that taking it back means.
  claim if index == @entries.size - 1 { succeeds and result.entries == @entries[..index] }

  // A later entry keeps its sheet just where it leaves the same network as it did.
  claim if succeeds {
    every i in index..result.entries.size {
      if result.networks[i + 1] == @networks[i + 2] {
        result.entries[i].rest == @entries[i + 1].rest
      } else {
        result.entries[i].rest.is_empty()
      }
    }
  }

  // It's only refused for a later entry that really can't follow the others.
  claim if fails Conflict(found) {
    index < found.index < @entries.size
      and procedure.leads_to(@networks[index], @moves_in(index + 1, found.index), found.field)
      and is_refused(found.field, @entries[found.index].move, found.refusal)
  }

  var kept = Log { entries: @entries[..index], networks: @networks[..index + 1] }
  for later in index + 1..@entries.size {
    invariant procedure.leads_to(@networks[index], @moves_in(index + 1, later), kept.network())

    kept.add(@entries[later]) catch refusal {
      fail Conflict { index: later, field: kept.network(), refusal }
    }

    // A sheet that was made for another network might still lead to the plan, but with a step that
    // only undid the removed entry, and now turns nothing.
    if kept.network() != @networks[later + 1] { kept.entries[later - 1].rest = [] }
  }

  kept
}

spec fn Log.moves_in(self, from: Int, to: Int) -> [Move] {
  @entries.map(entry => entry.move)[from..to]
}

spec fn is_refused(field: Tree, move: Move, refusal: Refusal) -> Bool {
  match refusal {
    :blocked(obstacle) => moves.obstacle(field, move) == obstacle
    :already_there => field.parent(move.site) == move.parent
  }
}

// The entry for a move that's made while the crew is working toward `goal`.
pub fn Log.entry_for(self, move: Move, date: Date, goal: Plan) -> Entry {
  work = @work_to(goal)
  Entry { move, date, rest: if work.first() == move { work[1..] } else { [] } }
}

// What's left for the crew to do.
pub fn Log.work_to(self, goal: Plan) -> List<Move> {
  // From the field network each move is allowed, and the last leaves exactly the plan's routes.
  claim procedure.leads_to(@network(), result, goal.tree)
  claim result.is_empty()
    == (every site: Site { @network().parent(site) == goal.tree.parent(site) })
  claim if @entries.is_empty() and goal.tree != as_built { result == goal.work }
  claim if @entries.last() is some(last) and @network() != goal.tree {
    if procedure.leads_to(@network(), last.rest, goal.tree) { result == last.rest }
  }

  proof tree.is_set_by_parents(@network(), goal.tree)
  @way_from(@entries.size, goal) else @retraced(goal)
}

pub fn Log.steps_to(self, goal: Plan) -> List<Step> {
  claim result.map(step => step.move) == @work_to(goal)
  claim every i, step in result {
    step.number == @entries.size + i + 1
      and procedure.leads_to(@network(), @work_to(goal)[..i], step.before)
  }

  procedure.steps(@network(), @work_to(goal), done: @entries.size)
}

// A way to a plan from the network that the first `count` entries left, if one is known or can be
// found.
fn Log.way_from(self, count: Size, goal: Plan) -> List<Move>? {
  require count <= @entries.size
  claim if result is some(work) { procedure.leads_to(@networks[count], work, goal.tree) }

  field = @networks[count]
  if field == goal.tree { return [] }
  if count == 0 { return goal.work }
  rest = @entries[count - 1].rest
  if procedure.replay(field, rest) == goal.tree { rest } else { procedure.direct(field, goal.tree) }
}

// Goes back through the log to the latest network that has a way to the plan. At worst, that's the
// one as built.
fn Log.retraced(self, goal: Plan) -> List<Move> {
  claim procedure.leads_to(@network(), result, goal.tree)

  var count: Size = 0, work = copy goal.work
  for earlier in reverse 0..@entries.size {
    invariant count == 0 and work == goal.work

    work = @way_from(earlier, goal) else continue
    count = earlier
    break
  }

  for i in count..@entries.size {
    invariant procedure.leads_to(@networks[i], work, goal.tree)

    work = @turned_back(i, work, goal.tree)
  }

  work
}

// Given a way from just before entry `i`, this gives one from just after it, since an antenna can
// always be turned back.
fn Log.turned_back(self, i: Size, work: [Move], goal: Tree) -> List<Move> {
  require i < @entries.size
  proved require procedure.leads_to(@networks[i], work, goal)
  claim procedure.leads_to(@networks[i + 1], result, goal)

  (before, move, after) = (@networks[i], @entries[i].move, @networks[i + 1])
  back = Move { site: move.site, parent: before.parent(move.site) }
  way = [back] + work
  proof moves.can_turn_back(before, after, move, back)
  proof procedure.goes_on(after, way)
  procedure.pruned(after, way, goal)
}

// The field network as an arrangement, with each logged site last among its new siblings.
pub fn Log.arrangement(self) -> Plan {
  claim result.tree == @network()

  var order = first_order
  for entry in @entries { order = plan.relisted(order, entry.move.site, none) }
  proof replays(self, @entries.size)
  work = procedure.tidy(as_built, @entries.map(entry => entry.move), @network())
  Recipe { work, order }.plan() else panic("the log's moves are allowed")
}

// A log as it's saved. Its entries are made again when it's read, so no saved text can break a
// rule.
pub data Record { entries: List<Entry> }
pub Record is Json

pub fn Log.record(self) -> Record { Record { entries: @entries } }

pub fn Record.log(self) -> Log? {
  claim if result is some(log) { log.entries == @entries }

  var log = Log()
  for entry in @entries {
    log.add(entry) catch _ { return none }
  }

  log
}

// A record that breaks a rule counts as unreadable.
pub fn read_record(text: Str) -> Record? {
  record = try json.try_decode<Record>(text)
  if record.log() is none { none } else { record }
}

// Doing the first step leaves the others as they were, unless the plan has then been reached.
pub proof fn keeps_the_sheet(before: Log, after: Log, goal: Plan, date: Date) {
  require not before.work_to(goal).is_empty()
  require after.entries == before.entries + [before.entry_for(before.work_to(goal)[0], date, goal)]
  claim if after.work_to(goal) returns left {
    after.network() == goal.tree or left == before.work_to(goal)[1..]
  }

  work = before.work_to(goal)
  agree(before, after, before.entries.size)
  procedure.goes_on(before.network(), work)
}
