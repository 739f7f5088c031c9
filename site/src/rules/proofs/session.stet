// A History keeps its lists private, so these compare two histories by what can be done with them.
part of session

// The plan and all that came before it. Recording a step leaves nothing to redo.
fn Session.past(self) -> undo.History<Plan> {
  var history = copy @history
  history.record(@plan)
  history
}

// What Undo brings back doesn't depend on the trial, or on what could be redone.
proof fn undo_alike(a: Session, b: Session, presses: Int) {
  require identical(a.past(), b.past())
  decreases presses
  claim a.after_undos(presses) == b.after_undos(presses)

  if presses > 0 and a.can_undo() { undo_alike(a.undone(), b.undone(), presses - 1) }
}
