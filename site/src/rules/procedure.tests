import ./as_built { as_built }
import ./helpers { can_go_straight, plan_after, read_moves, roundabout, there_and_back }
import ./plan { Plan }
import ./sites { Hub, Site }

test "second thoughts make no work" {
  expect plan_after("raven>goat raven>cinder").work == read_moves("raven>cinder")
  expect plan_after("raven>goat s8>tor raven>horn s8>rime").work == []
  expect plan_after("s8>rime").work == []
}

test "room is made on a link before more is put on it" {
  expect plan_after("tor>beacon s5>raven").work == read_moves("tor>beacon s5>raven")
  expect replay(as_built, read_moves("s5>raven tor>beacon")) is none
}

test "a branch is turned around from its far end, so that there's never a loop" {
  expect plan_after("raven>cinder horn>raven").work == read_moves("raven>cinder horn>raven")
}

test "an instrument leaves a branch before that's moved, and joins one afterward" {
  expect plan_after("raven>goat t3>cinder").work == read_moves("t3>cinder raven>goat")
  expect plan_after("s1>tor tor>beacon").work == read_moves("tor>beacon s1>tor")
}

test "a step takes offline whatever sends through its site at that time" {
  planned = plan_after("raven>cinder horn>raven")
  offline = steps(as_built, planned.work).map(step => step.left().silent_instruments())
  expect offline == [[:s3, :s4, :t2, :t3, :g2], [:s1, :s2, :t1]]
}

test "a plan still gets a procedure when the direct search gets stuck" {
  tangle = "g3>goat cinder>mill g2>cinder tor>beacon s1>tor raven>goat horn>raven rime>tor s2>rime "
    + "g6>horn tor>observatory"
  tried = tangle + " t5>mill t5>beacon"
  planned = plan_after(tried)
  expect replay(as_built, without_detours(as_built, planned.tree, [])) != planned.tree
  for work in [planned.work, tidy(as_built, read_moves(tried), planned.tree, attempts: 1)] {
    expect replay(as_built, work) == planned.tree and work.all(move => move.site != :t5)
  }
}

test "any plan's work leads to it, and has no idle step" (tries: List<Move>) {
  var planned = Plan()
  for move in tries {
    planned.move(move) catch _ { continue }
  }

  expect replay(as_built, planned.work) == planned.tree
  expect steps(as_built, planned.work)
    .all(step => step.before.parent(step.move.site) != step.move.parent)
}

test "putting siblings in another order doesn't renumber the crew's steps" {
  saved = plan.Recipe { work: read_moves(roundabout), order: Plan().order }
  var planned = saved.plan() else panic("its moves are allowed")
  planned.move(Move { site: :mill, parent: :goat }, before: :g4)
  expect planned.work == saved.work
}

test "the crew isn't sent to turn an antenna away and back when another order would do" {
  expect plan_after(there_and_back).work.all(move => move.site != :tor)
}

// Few random plans are hard to order, so these start from ones that are.
test "a plan has no detour if some order needs none" (is_roundabout: Bool, tries: List<Move>) {
  var planned = plan_after(if is_roundabout { roundabout } else { there_and_back })
  for move in tries {
    planned.move(move) catch _ { continue }
    var dead_ends = Set<List<Site>>()
    expect planned.work.size == as_built.differences(planned.tree).size
      or not can_go_straight(as_built, planned.tree, edit dead_ends)
  }
}

test "a procedure can start from any network, and go on from earlier steps' numbers" {
  start = plan_after("tor>horn").tree
  work = tidy(start, read_moves("tor>beacon tor>rime horn>tor"), plan_after("horn>tor").tree)
  expect work == read_moves("tor>rime horn>tor")
  numbered = steps(start, work, done: 1)
  expect numbered.map(step => step.number) == [2, 3] and numbered[0].before == start
  expect numbered[0].left().silent == [:tor, :t6, :g1]
}
