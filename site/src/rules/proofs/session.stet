// Why a session follows its timeline. A History keeps its lists private, so these describe one by
// what can be done with it.
part of session

spec fn follows(actual: Session, timeline: Timeline) -> Bool {
  actual.plan == timeline.now
    and undoes(actual.past(), timeline.earlier)
    and redoes(actual, timeline.later)
}

spec fn undoes(actual: Session, plans: [Plan]) -> Bool {
  decreases plans.size

  last = plans.last() else return not actual.can_undo()
  actual.can_undo()
    and actual.previous().plan == last
    and undoes(actual.previous(), plans[..plans.size - 1])
}

spec fn redoes(actual: Session, plans: [Plan]) -> Bool {
  decreases plans.size

  last = plans.last() else return not actual.can_redo()
  actual.can_redo()
    and actual.following().plan == last
    and redoes(actual.following(), plans[..plans.size - 1])
}

// Each of these drops what's irrelevant, so that two sessions that are alike give the same one.
fn Session.previous(self) -> Session { @undone().past() }

fn Session.following(self) -> Session { Session { ..self, down: [] }.redone() }

// Applies the next event of a run, which began with `start` and has had the events in `done`.
fn apply_next(edit actual: Session, event: Event, start: Plan, done: [Event]) {
  spec timeline = timeline_of(start, done)
  proved require follows(actual, timeline)
  claim actual.past() returns _
  claim follows(actual, timeline.after(event))

  former = copy actual
  actual.apply(event)

  // A proof can't suppose that these calls have memory enough to return, so they're really made.
  _ = (former.past().previous(), former.following().following(), former.undone(), former.redone())
  _ = (actual.past().previous(), actual.following().following(), actual.undone().past())
  if event is :move(move, before) { _ = attempt(former.plan, move, before) }

  proof {
    if event.is_trial() { keeps_trial(former, actual, timeline) }
    if event is :undo { keeps_undo(former, actual, timeline) }
    if event is :redo { keeps_redo(former, actual, timeline) }
    if event is :move(_, _) | :open(_) and former.plan != actual.plan {
      keeps_change(former, actual, timeline)
    }
  }
}

proof fn keeps_trial(a: Session, b: Session, timeline: Timeline) {
  require follows(a, timeline) and identical(b, Session { ..a, down: b.down })
  claim follows(b, timeline)
}

proof fn keeps_change(a: Session, b: Session, timeline: Timeline) {
  require follows(a, timeline) and b.plan != a.plan
  require b.can_undo() and not b.can_redo() and identical(b.undone().past(), a.past())
  claim follows(b, timeline.changed_to(b.plan))
}

proof fn keeps_undo(a: Session, b: Session, timeline: Timeline) {
  require follows(a, timeline) and identical(b, a.undone())
  claim follows(b, timeline.back())

  if not a.can_undo() { return }
  prove identical(a.past().previous(), b.past())
  prove identical(b.following(), Session { ..a, down: [] })
  prove identical(b.following().following(), a.following())
}

proof fn keeps_redo(a: Session, b: Session, timeline: Timeline) {
  require follows(a, timeline) and identical(b, a.redone())
  claim follows(b, timeline.forward())

  if not a.can_redo() { return }
  prove identical(b.past().previous(), a.past())
  prove identical(a.following(), Session { ..b, down: [] })
  prove identical(a.following().following(), b.following())
}
