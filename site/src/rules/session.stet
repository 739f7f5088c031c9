// All that the engineer has in hand: the working plan, its history and the trial that's running.
import extra/undo
import ./moves { Move, Obstacle }
import ./plan { Plan }
import ./sites { Site }

part timeline
part proofs/session

// No list can be this long, so Undo never forgets a change.
const no_limit = 1 << 56

// Everything that can happen to a session.
pub type Event =
  | move(Move, before: Site?)
  | open(Plan)
  | undo
  | redo
  | toggle(Site)
  | end_trial
  | outside_change(Plan)

pub fn Event.is_trial(self) -> Bool { self is :toggle(_) | :end_trial }

// `down` has the sites that are knocked out on trial.
pub type Session {
  pub readonly plan: Plan,
  pub readonly down: List<Site>,
  history: undo.History<Plan>,
}
  claim @history.max_steps == no_limit

pub fn Session.new(plan: Plan) -> Session {
  claim result.plan == plan and result.down.is_empty()
  claim not result.can_undo() and not result.can_redo()

  Session { plan, down: [], history: undo.History<Plan>.new(max_steps: no_limit) }
}

pub fn Session.can_undo(self) -> Bool { @history.can_undo() }

pub fn Session.can_redo(self) -> Bool { @history.can_redo() }

// This is the only way to change a session. If it refuses a move, it returns the obstacle.
pub fn Session.apply(edit self, event: Event) -> ignorable Obstacle? {
  claim result == if event is :move(move, _) { moves.obstacle(old @plan.tree, move) } else { none }

  // A refusal changes nothing, including what Undo and Redo would do.
  claim if result is not none { identical(self, old self) }

  // A trial changes only which sites are down, and nothing else changes those.
  claim if event.is_trial() {
    identical(self, Session { ..old self, down: @down })
  } else {
    @down == old @down
  }

  // Knocking a site out, or bringing it back, affects that site alone.
  claim if event is :toggle(chosen) {
    every site: Site {
      (@down.has(site) != (old @down).has(site)) == (site == chosen)
    }
  }

  claim if event is :end_trial { @down.is_empty() }

  // These give the claims about whole runs, which are in timeline.stet.
  claim if event is :move(move, before) { @plan == attempt(old @plan, move, before) }
  claim if event is :open(next) { @plan == next }
  claim if event is :undo { identical(self, (old self).undone()) }
  claim if event is :redo { identical(self, (old self).redone()) }
  claim if event is :outside_change(next) { @plan == next and not @can_undo() and not @can_redo() }

  // After a change there's nothing to redo, and Undo brings back the former plan, with all that
  // came before it. Ending up with the same plan isn't a change.
  spec is_edit = event is :move(_, _) | :open(_)
  claim if is_edit and @plan == old @plan { identical(self, old self) }
  claim if is_edit and @plan != old @plan {
    @can_undo() and not @can_redo() and identical(@undone().past(), (old self).past())
  }

  match event {
    :move(move, before) => {
      var next = copy @plan
      next.move(move, before: before) catch obstacle { return obstacle }
      @adopt(next)
    }
    :open(next) => @adopt(next)
    :undo => @undo()
    :redo => @redo()
    :toggle(site) if @down.has(site) => @down.retain(other => other != site)
    :toggle(site) => @down.push(site)
    :end_trial => @down.clear()

    // Another tab has changed the plan, and Undo mustn't erase that tab's work.
    :outside_change(next) => {
      @history.clear()
      @plan = next
    }
  }

  none
}

// Makes `next` the plan, as one step to undo.
fn Session.adopt(edit self, next: Plan) {
  if next == @plan { return }
  @history.record(@plan)
  @plan = next
}

fn Session.undo(edit self) {
  // Redo would bring back all that there was, and with nothing to undo, nothing changes.
  claim identical(if old @can_undo() { @redone() } else { self }, old self)

  @history.undo(edit @plan)
}

fn Session.redo(edit self) {
  claim identical(if old @can_redo() { @undone() } else { self }, old self)

  @history.redo(edit @plan)
}

fn Session.undone(self) -> Session {
  var next = copy self
  next.history.undo(edit next.plan)
  next
}

fn Session.redone(self) -> Session {
  var next = copy self
  next.history.redo(edit next.plan)
  next
}

// The plan and what came before it, leaving out the trial and whatever could be redone.
fn Session.past(self) -> Session {
  var bare = Session { ..self, down: [] }
  bare.history.record(@plan)
  bare.undone()
}
