import random
import ./helpers { can_go_straight, plan_after, read_moves, roundabout, there_and_back }
import ./instructions
import ./sites { Site }

const today = Date { year: 2027, month: 3, day: 1 }

fn entry(text: Str) -> Entry { Entry { move: read_moves(text)[0], date: today } }

fn log_after(text: Str) -> Log {
  var log = Log()
  for word in text.words() { log.add(entry(word)) }
  log
}

test "the field network is the network as built, after the entries in order" {
  var log = log_after("raven>cinder horn>raven")
  expect log.network() == plan_after("raven>cinder horn>raven").tree
  log.take_back()
  expect log == log_after("raven>cinder") and log.network().parent(:horn) == :rime
  log.take_back()
  expect log == Log() and log.network() == as_built
}

test "a move is judged on the field network, and a refusal changes nothing" {
  var log = Log()
  expect log.add(entry("horn>raven")) fails Refusal.blocked(:makes_loop)
  expect log.add(entry("observatory>observatory")) fails Refusal.blocked(:makes_loop)
  expect log.add(entry("raven>mill")) fails Refusal.blocked(:no_sight)
  expect log.add(entry("s5>raven")) fails Refusal.blocked(:overload(:rime, 136, 128))
  expect log.add(entry("raven>horn")) fails Refusal.already_there
  expect log == Log()

  log.add(entry("tor>beacon"))
  expect log.add(entry("tor>beacon")) fails Refusal.already_there
  expect log.add(entry("s5>raven")) succeeds
}

test "a stored log reads back, unless it's damaged or breaks a rule" {
  log = log_after("raven>cinder horn>raven")
  text = json.encode(log.record())
  expect read_record(text)?.log() == log
  for size in 0..text.size { expect read_record(text[..size]) is none }
  for parent in ["cindex", "s5", "mill", "horn", "raven"] {
    expect read_record(text.replace("cinder", parent)) is none
  }

  for damaged in [text.replace("03-01", "02-30"), text.replace("entries", "entriez"), "not a log"] {
    expect read_record(damaged) is none
  }
}

test "with an empty log, a plan has the steps that were saved with it" {
  saved = plan.Recipe { work: read_moves(roundabout), order: Plan().order }
  planned = saved.plan() else panic("its moves are allowed")
  expect Log().steps_to(planned) == procedure.steps(as_built, saved.work)
}

test "the procedure leads from the field, and its numbers go on from the log's" {
  steps = log_after("tor>horn").steps_to(plan_after("horn>tor"))
  expect steps.map(step => step.move) == read_moves("tor>rime horn>tor")
  expect steps.map(step => step.number) == [2, 3] and steps[0].left().silent == [:tor, :t6, :g1]
  expect log_after("raven>cinder").work_to(Plan()) == read_moves("raven>horn")
  expect log_after("raven>goat raven>cinder").work_to(plan_after("raven>cinder")) == []
}

// No order turns each antenna once from the first of these to the second.
const astray = "mill>beacon"
const tangled = "tor>beacon horn>tor mill>rime"

test "there's a procedure even if it needs a temporary step, and it spares finished sites" {
  finished = each("", "s8>beacon t5>mill", "t3>cinder g1>horn")
  (log, goal) = (log_after("{astray} {finished}"), plan_after("{tangled} {finished}"))
  var dead_ends = Set<List<Site>>()
  expect not can_go_straight(log.network(), goal.tree, edit dead_ends)
  expect log.work_to(goal) == read_moves("mill>observatory tor>beacon horn>tor mill>rime")
}

test "a long log that's all in a tangle still leaves a short procedure" {
  set_time_limit(120s)
  log = log_after("{astray} {"t1>raven t1>horn ".repeat(200)}")
  expect log.work_to(plan_after(tangled)) == read_moves("mill>observatory {tangled}")
}

// Each step's number and all its words.
fn sheet(log: Log, goal: Plan) -> List<(Int, Text, List<(Text, Text)>)> {
  steps = log.steps_to(goal)
  steps.map(step => (step.number, instructions.heading(step), instructions.details(step, steps)))
}

// One of the moves of this site that are allowed, if there are any.
fn choose(tree: Tree, site: Site, choice: u8) -> Move? {
  allowed = sites.hubs.map(parent => Move { site, parent }).filter(move => {
    move.parent != tree.parent(site) and moves.obstacle(tree, move) is none
  })

  if allowed.is_empty() { none } else { allowed[Int(choice) % allowed.size] }
}

type Start = plain | tangle | long_way | back_again

// Few random networks are hard to get between, so most of these start from ones that are.
fn wander(start: Start, tries: [(Bool, Site, u8)]) -> (Log, Plan) {
  (logged, planned) = match start {
    :plain => ("", "")
    :tangle => (astray, tangled)
    :long_way => (there_and_back, roundabout)
    :back_again => (roundabout, "")
  }

  var log = log_after(logged), goal = plan_after(planned)
  for (is_logged, site, choice) in tries {
    move = choose(if is_logged { log.network() } else { goal.tree }, site, choice) else continue
    if is_logged { log.add(log.entry_for(move, today, goal)) } else { goal.move(move) }
  }

  (log, goal)
}

// A crew does each first step in turn, and the page is reloaded in between.
fn expect_sheet_to_hold(take log: Log, goal: Plan) {
  held = sheet(log, goal)
  for done, move in log.work_to(goal) {
    log.add(log.entry_for(move, today, goal))
    log = read_record(json.encode(log.record()))?.log() else panic("a saved log can be read")
    expect sheet(log, goal) == held[done + 1..]
  }

  expect log.network().differences(goal.tree) == []
}

test "a crew keeps its sheet, and ends with the plan" (
  start: Start,
  tries: List<(Bool, Site, u8)>,
) {
  set_time_limit(180s)
  (log, goal) = wander(start, tries)
  expect_sheet_to_hold(log, goal)
}

test "a crew keeps its sheet even where a new search would find another order" {
  log = log_after("mill>beacon s1>rime")
  goal = plan_after("tor>beacon s1>tor horn>tor s3>horn mill>rime")
  work = log.work_to(goal)
  expect procedure.direct(moves.make(log.network(), work[0]), goal.tree) != work[1..]
  expect_sheet_to_hold(log, goal)
}

test "a procedure usually turns each antenna once" {
  var rng = random.new(each(0..50))
  tries = List.filled_by(30, i => (i % 2 == 0, Site.all[Int(rng.below(29))], u8(rng.below(256))))
  (log, goal) = wander(:plain, tries)
  expect log.work_to(goal).size == log.network().differences(goal.tree).size
}

test "taking back a mistake restores the sheet that the crew holds" {
  var log = log_after(astray)
  goal = plan_after(tangled)
  log.add(log.entry_for(log.work_to(goal)[0], today, goal))
  held = sheet(log, goal)
  log.add(log.entry_for(Move { site: :s8, parent: :beacon }, today, goal))
  expect sheet(log, goal).size == held.size + 1
  log.take_back()
  expect sheet(log, goal) == held
}

test "a sheet that's stored with an entry is only used if it leads to the plan" {
  var log = Log()
  log.add(Entry { ..entry("raven>cinder"), rest: read_moves(each("horn>cinder", "s8>beacon")) })
  expect log.work_to(plan_after("raven>cinder horn>raven")) == read_moves("horn>raven")
}

test "the field's arrangement is the plan that the logged moves would make" (
  start: Start,
  tries: List<(Site, u8)>,
) {
  set_time_limit(120s)
  (log, _) = wander(start, tries.map(((site, choice)) => (true, site, choice)))
  var planned = Plan()
  for logged in log.entries { planned.move(logged.move) }
  expect log.arrangement() == planned and log.work_to(planned) == []
}
