// What a session has to do over any run of events, in terms of plain lists of plans.
part of session

// Undo goes to the last of `earlier`, and Redo to the last of `later`.
spec data Timeline { earlier: List<Plan> = [], now: Plan, later: List<Plan> = [] }

// After any run, the session has the timeline's plan. That's the whole plan, with every site's
// parent and its place in the outline. The page never calls this, which is here to be proved.
pub fn run(start: Plan, events: [Event]) -> Session {
  spec expected = timeline_of(start, events)
  claim result.plan == expected.now
  claim result.can_undo() == (expected.earlier.size > 0)
  claim result.can_redo() == (expected.later.size > 0)

  var actual = Session(start)
  for done, event in events {
    invariant actual.past() returns _

    // Undo and Redo could reach just the timeline's plans, in its order.
    invariant follows(actual, timeline_of(start, events[..done]))

    apply_next(edit actual, event, start, events[..done])
  }

  actual
}

// Leaving the trials out of any run gives the same plan and the same history.
pub fn trials_make_no_difference(start: Session, events: [Event]) -> Bool {
  claim result

  var tried = copy start, untried = copy start
  for event in events {
    invariant tried.plan == untried.plan and identical(tried.history, untried.history)

    tried.apply(event)
    if not event.is_trial() { untried.apply(event) }
  }

  tried.plan == untried.plan and tried.history == untried.history
}

spec fn timeline_of(start: Plan, events: [Event]) -> Timeline {
  last = events.last() else return Timeline { now: start }
  timeline_of(start, events[..events.size - 1]).after(last)
}

spec fn Timeline.after(self, event: Event) -> Timeline {
  match event {
    :move(move, before) => @changed_to(attempt(@now, move, before))
    :open(next) => @changed_to(next)
    :undo => @back()
    :redo => @forward()
    :toggle(_) | :end_trial => self
    :outside_change(next) => Timeline { now: next }
  }
}

spec fn Timeline.changed_to(self, next: Plan) -> Timeline {
  if next == @now { self } else { Timeline { earlier: @earlier + [@now], now: next } }
}

spec fn Timeline.back(self) -> Timeline {
  now = @earlier.last() else return self
  Timeline { earlier: @earlier[..@earlier.size - 1], now, later: @later + [@now] }
}

spec fn Timeline.forward(self) -> Timeline {
  now = @later.last() else return self
  Timeline { earlier: @earlier + [@now], now, later: @later[..@later.size - 1] }
}

// A move that's refused gives the same plan.
fn attempt(from: Plan, move: Move, before: Site?) -> Plan {
  var next = copy from
  next.move(move, before: before) catch _ { return from }
  next
}
