// The working plan. Only this file can change it.
import extra/undo
import ../rules/moves { Move }
import ../rules/plan { Plan }
import ../rules/procedure
import ../rules/sites { Site }

pub var working = Plan()
var history = undo.History<Plan>.new()

pub live tree = @working.tree
pub live steps = procedure.steps(@working.work)
pub live can_undo = @history.can_undo()
pub live can_redo = @history.can_redo()

// Fails with the move's Obstacle.
pub fn make_move(move: Move, before: Site?) {
  @history.change(edit @working, it => it.move(move, before: before))
}

pub fn undo_change() { @history.undo(edit @working) }

pub fn redo_change() { @history.redo(edit @working) }
