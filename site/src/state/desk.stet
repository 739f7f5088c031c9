// The working plan, which is kept in the browser. Only this file can change it.
import storage
import extra/undo
import ../rules/moves { Move }
import ../rules/plan { Plan }
import ../rules/procedure
import ../rules/sites { Site }

var history = undo.History<Plan>.new()

// The history is cleared when another tab changes the plan, or Undo would erase that tab's work.
live stored = storage.slot("kaldra.plan", Plan().recipe(), on.outside_change: @history.clear())

pub live working = @stored.value.plan() else Plan()
pub live tree = @working.tree
pub live steps = procedure.steps(@working.work)
pub live can_undo = @history.can_undo()
pub live can_redo = @history.can_redo()

// Puts another plan on the desk, as one step to undo.
pub fn adopt(next: Plan) {
  if next == @working { return }
  @history.record(@working)
  @stored.set(next.recipe())
}

// Fails with the move's Obstacle.
pub fn make_move(move: Move, before: Site?) {
  var next = copy @working
  next.move(move, before: before)
  adopt(next)
}

pub fn undo_change() {
  var restored = copy @working
  if @history.undo(edit restored) { @stored.set(restored.recipe()) }
}

pub fn redo_change() {
  var restored = copy @working
  if @history.redo(edit restored) { @stored.set(restored.recipe()) }
}
