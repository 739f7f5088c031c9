// The session, whose plan is kept in the browser. Only this file can change either.
import storage
import ../rules/moves { Obstacle }
import ../rules/plan { Plan }
import ../rules/procedure
import ../rules/session { Event, Session }

live stored = storage.slot("kaldra.plan", Plan().recipe(), on.outside_change: catch_up())
live stored_plan = @stored.value.plan() else Plan()

var current = Session(@stored_plan)

tested claim @stored_plan == @current.plan

pub live working = @current.plan
pub live tree = @working.tree
pub live steps = procedure.steps(@working.work)
pub live down = @current.down
pub live can_undo = @current.can_undo()
pub live can_redo = @current.can_redo()

// Returns the obstacle, if the event is a move that's refused.
pub fn apply(event: Event) -> ignorable Obstacle? {
  former = copy @current.plan
  obstacle = @current.apply(event)
  if @current.plan != former { save(@current.plan) }
  obstacle
}

fn save(kept: Plan) { @stored.set(kept.recipe()) }

fn catch_up() { @current.apply(:outside_change(@stored_plan)) }
