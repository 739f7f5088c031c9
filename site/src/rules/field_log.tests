import random
import ./helpers { can_go_straight, plan_after, read_moves, roundabout, there_and_back }
import ./instructions
import ./sites { Site }
import ./wording

const today = Date { year: 2027, month: 3, day: 1 }

fn entry(text: Str) -> Entry { Entry { move: read_moves(text)[0], date: today } }

fn log_after(text: Str) -> Log {
  var log = Log()
  for word in text.words() { log.add(entry(word)) }
  log
}

test "the field network is the network as built, after the entries in order" {
  var log = log_after("raven>cinder horn>raven")
  expect log.network() == plan_after("raven>cinder horn>raven").tree
  log = log.without(log.entries.size - 1)
  expect log == log_after("raven>cinder") and log.network().parent(:horn) == :rime
  log = log.without(log.entries.size - 1)
  expect log == Log() and log.network() == as_built
}

test "a move is judged on the field network, and a refusal changes nothing" {
  var log = Log()
  expect log.add(entry("horn>raven")) fails Refusal.blocked(:makes_loop)
  expect log.add(entry("observatory>observatory")) fails Refusal.blocked(:makes_loop)
  expect log.add(entry("raven>mill")) fails Refusal.blocked(:no_sight)
  expect log.add(entry("s5>raven")) fails Refusal.blocked(:overload(:rime, 136, 128))
  expect log.add(entry("raven>horn")) fails Refusal.already_there
  expect log == Log()

  log.add(entry("tor>beacon"))
  expect log.add(entry("tor>beacon")) fails Refusal.already_there
  expect log.add(entry("s5>raven")) succeeds
}

test "a stored log reads back, unless it's damaged or breaks a rule" {
  log = log_after("raven>cinder horn>raven")
  text = json.encode(log.record())
  expect read_record(text)?.log() == log
  for size in 0..text.size { expect read_record(text[..size]) is none }
  for parent in ["cindex", "s5", "mill", "horn", "raven"] {
    expect read_record(text.replace("cinder", parent)) is none
  }

  for damaged in [text.replace("03-01", "02-30"), text.replace("entries", "entriez"), "not a log"] {
    expect read_record(damaged) is none
  }
}

test "with an empty log, a plan has the steps that were saved with it" {
  saved = plan.Recipe { work: read_moves(roundabout), order: Plan().order }
  planned = saved.plan() else panic("its moves are allowed")
  expect Log().steps_to(planned) == procedure.steps(as_built, saved.work)
}

test "the procedure leads from the field, and its numbers go on from the log's" {
  steps = log_after("tor>horn").steps_to(plan_after("horn>tor"))
  expect steps.map(step => step.move) == read_moves("tor>rime horn>tor")
  expect steps.map(step => step.number) == [2, 3] and steps[0].left().silent == [:tor, :t6, :g1]
  expect log_after("raven>cinder").work_to(Plan()) == read_moves("raven>horn")
  expect log_after("raven>goat raven>cinder").work_to(plan_after("raven>cinder")) == []
}

// No order turns each antenna once from the first of these to the second.
const astray = "mill>beacon"
const tangled = "tor>beacon horn>tor mill>rime"

test "there's a procedure even if it needs a temporary step, and it spares finished sites" {
  finished = each("", "s8>beacon t5>mill", "t3>cinder g1>horn")
  (log, goal) = (log_after("{astray} {finished}"), plan_after("{tangled} {finished}"))
  var dead_ends = Set<List<Site>>()
  expect not can_go_straight(log.network(), goal.tree, edit dead_ends)
  expect log.work_to(goal) == read_moves("mill>observatory tor>beacon horn>tor mill>rime")
}

test "a long log that's all in a tangle still leaves a short procedure" {
  set_time_limit(120s)
  log = log_after("{astray} {"t1>raven t1>horn ".repeat(200)}")
  expect log.work_to(plan_after(tangled)) == read_moves("mill>observatory {tangled}")
}

// Each step's number and all its words.
fn sheet(log: Log, goal: Plan) -> List<(Int, Text, List<(Text, Text)>)> {
  steps = log.steps_to(goal)
  steps.map(step => (step.number, instructions.heading(step), instructions.details(step, steps)))
}

// One of the moves of this site that are allowed, if there are any.
fn choose(tree: Tree, site: Site, choice: u8) -> Move? {
  allowed = sites.hubs.map(parent => Move { site, parent }).filter(move => {
    move.parent != tree.parent(site) and moves.obstacle(tree, move) is none
  })

  if allowed.is_empty() { none } else { allowed[Int(choice) % allowed.size] }
}

type Start = plain | tangle | long_way | back_again

// Few random networks are hard to get between, so most of these start from ones that are.
fn wander(start: Start, tries: [(Bool, Site, u8)]) -> (Log, Plan) {
  (logged, planned) = match start {
    :plain => ("", "")
    :tangle => (astray, tangled)
    :long_way => (there_and_back, roundabout)
    :back_again => (roundabout, "")
  }

  var log = log_after(logged), goal = plan_after(planned)
  for (is_logged, site, choice) in tries {
    move = choose(if is_logged { log.network() } else { goal.tree }, site, choice) else continue
    if is_logged { log.add(log.entry_for(move, today, goal)) } else { goal.move(move) }
  }

  (log, goal)
}

// A crew does each first step in turn, and the page is reloaded in between.
fn expect_sheet_to_hold(take log: Log, goal: Plan) {
  held = sheet(log, goal)
  for done, move in log.work_to(goal) {
    log.add(log.entry_for(move, today, goal))
    log = read_record(json.encode(log.record()))?.log() else panic("a saved log can be read")
    expect sheet(log, goal) == held[done + 1..]
  }

  expect log.network().differences(goal.tree) == []
}

test "a crew keeps its sheet, and ends with the plan" (
  start: Start,
  tries: List<(Bool, Site, u8)>,
) {
  set_time_limit(180s)
  (log, goal) = wander(start, tries)
  expect_sheet_to_hold(log, goal)
}

test "a crew keeps its sheet even where a new search would find another order" {
  log = log_after("mill>beacon s1>rime")
  goal = plan_after("tor>beacon s1>tor horn>tor s3>horn mill>rime")
  work = log.work_to(goal)
  expect procedure.direct(moves.make(log.network(), work[0]), goal.tree) != work[1..]
  expect_sheet_to_hold(log, goal)
}

test "a procedure usually turns each antenna once" {
  var rng = random.new(each(0..50))
  tries = List.filled_by(30, i => (i % 2 == 0, Site.all[Int(rng.below(29))], u8(rng.below(256))))
  (log, goal) = wander(:plain, tries)
  expect log.work_to(goal).size == log.network().differences(goal.tree).size
}

test "taking back a mistake restores the sheet that the crew holds" {
  var log = log_after(astray)
  goal = plan_after(tangled)
  log.add(log.entry_for(log.work_to(goal)[0], today, goal))
  held = sheet(log, goal)
  log.add(log.entry_for(Move { site: :s8, parent: :beacon }, today, goal))
  expect sheet(log, goal).size == held.size + 1
  log = log.without(log.entries.size - 1)
  expect sheet(log, goal) == held
}

test "a sheet that's stored with an entry is only used if it leads to the plan" {
  var log = Log()
  log.add(Entry { ..entry("raven>cinder"), rest: read_moves(each("horn>cinder", "s8>beacon")) })
  expect log.work_to(plan_after("raven>cinder horn>raven")) == read_moves("horn>raven")
}

test "the field's arrangement is the plan that the logged moves would make" (
  start: Start,
  tries: List<(Site, u8)>,
) {
  set_time_limit(120s)
  (log, _) = wander(start, tries.map(((site, choice)) => (true, site, choice)))
  var planned = Plan()
  for logged in log.entries { planned.move(logged.move) }
  expect log.arrangement() == planned and log.work_to(planned) == []
}

test "removing an entry leaves the log that the others would have made" {
  expect log_after("raven>cinder").without(0) == Log()
  expect log_after("raven>goat raven>cinder").without(0) == log_after("raven>cinder")

  // Of two entries that are alike, only the one that's named goes.
  expect log_after("s8>beacon s8>rime t5>mill s8>beacon").without(3)
    == log_after("s8>beacon s8>rime t5>mill")
}

fn why_it_stays(logged: Str, index: Size) -> Text {
  log = log_after(logged)
  _ = log.without(index) catch conflict { return wording.removal_refusal(log, index, conflict) }
  "removed"
}

test "an entry stays if a later one needs it, and the refusal names the first of those" {
  opening = "Entry 1 can't be removed, so the field log stays as it was. Without it,"
  expect why_it_stays("raven>cinder s8>beacon horn>raven s8>rime", 0)
    == "{opening} entry 3 couldn't have been done. North Horn can't send to Raven Crag. "
      + "That would make a loop, since Raven Crag already sends through North Horn."
  expect why_it_stays("s8>beacon s8>rime s8>beacon", 0)
    == "{opening} entry 2 would turn nothing. S8 Moraine would already point at Rime Ridge."

  // The figures are those of that day, and it's no help that a later entry ends the overload.
  expect why_it_stays("tor>beacon t3>cinder s5>raven s5>cinder", 0).ends_with(
    "from Rime Ridge to the observatory would be overloaded, with 132 kbit/s where 128 fit."
  )
}

test "no step is left over to undo an entry that's been removed" {
  var log = log_after("s8>beacon")
  goal = plan_after("t5>mill raven>cinder")
  log.add(Entry { ..entry("t5>mill"), rest: read_moves("s8>rime raven>cinder") })
  expect log.work_to(goal) == read_moves("s8>rime raven>cinder")
  expect log.without(0).work_to(goal) == read_moves("raven>cinder")
}

test "a crew keeps its sheet if the removed entry made no difference to the field" {
  var log = log_after("raven>goat raven>cinder")
  goal = plan_after("raven>cinder t5>mill s8>beacon tor>beacon")
  held = read_moves(each("s8>beacon tor>beacon", "tor>beacon s8>beacon"))
  log.add(Entry { ..entry("t5>mill"), rest: held })
  expect log.without(0).work_to(goal) == held
}

// A slow model, which makes the other moves from the start. It gives the first that can't be made.
fn first_to_fail(log: Log, removed: Size) -> Int? {
  var field = copy as_built
  for index, logged in log.entries {
    if index == removed { continue }
    (site, parent) = (logged.move.site, logged.move.parent)
    if field.parent(site) == parent or field.relies_on(parent, site) { return index }
    field = field.moved(site, parent)
    if not moves.is_sound(field) { return index }
  }

  none
}

test "an entry can be removed exactly when the others can stand, and every step turns an antenna" (
  start: Start,
  tries: List<(Bool, Site, u8)>,
  choice: u8,
) {
  set_time_limit(180s)
  (wandered, goal) = wander(start, tries)
  var log = copy wandered
  if log.work_to(goal).first() is some(move) { log.add(log.entry_for(move, today, goal)) }
  if log.entries.is_empty() { return }
  index = Size(Int(choice) % log.entries.size)
  left = log.without(index) catch conflict {
    expect first_to_fail(log, index) == conflict.index
    return
  }

  expect first_to_fail(log, index) is none
  others = log.entries[..index] + log.entries[index + 1..]
  expect left.entries.map(it => it.move) == others.map(it => it.move)
  expect read_record(json.encode(left.record()))?.log() == left
  for step in left.steps_to(goal) {
    expect step.before.parent(step.move.site) != step.move.parent
  }
}
