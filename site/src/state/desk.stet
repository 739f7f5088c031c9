// The session, whose plan is kept in the browser. Only this file can change either.
import json
import storage
import ../rules/damage
import ../rules/moves { Obstacle }
import ../rules/plan { Plan }
import ../rules/session { Event, Session }
import ./field
import ./notices
import ./store

// Unlike the shelf's and the log's, this slot only gives the first value. Its `read_again` may run
// a handler, and then the claims that count `apply`'s calls can't be proved. So `take_up_stored`
// reads the text for itself.
live slot = storage.slot(store.plan_key, Plan().recipe(), from_text: plan.read_recipe)

// Planning goes on when storage is full.
live keeper = store.keeper(:plan, :warn)
live other_tabs = store.watch(:plan, on.change: take_up_stored())

// The stored plan as this tab last read or wrote it, and any that it has since failed to store.
var seen = @slot.value.plan() else panic("only a sound recipe is read")
var unsaved: Plan? = none

var current = Session(@seen)

// The plan that's shown is the one that this tab last read, wrote or failed to write. This doesn't
// look at what's really in the browser, which only the page tests do.
tested claim (@unsaved else @seen) == @current.plan

pub live working = @current.plan
pub live tree = @working.tree
pub live down = @current.down
pub live can_undo = @current.can_undo()
pub live can_redo = @current.can_redo()
pub live has_unsaved = @unsaved is not none

// Returns the obstacle, if the event is a move that's refused.
pub fn apply(event: Event) -> ignorable Obstacle? {
  claim never uses field.save
  claim apply_and_save.calls.size == 1
  claim before apply_and_save(_, passed) { passed == event }

  // A change is made to the newest plan, even if this tab hasn't heard of that.
  if not event.is_trial() { take_up_stored() }
  var next = copy @current
  obstacle = apply_and_save(edit next, event)
  @current = next
  obstacle
}

// The plans that opening another would replace. There's a second only while this tab has unsaved
// changes, when the stored plan isn't the one that's shown.
pub fn at_stake() -> List<Plan> {
  take_up_stored()
  if in_storage() is some(other) and other != @working { [@working, other] } else { [@working] }
}

pub fn is_still_at_stake(plans: [Plan]) -> Bool { at_stake() == plans }

fn in_storage() -> Plan? { plan.read_recipe(try store.read(:plan))?.plan() }

fn apply_and_save(edit changing: Session, event: Event) -> Obstacle? {
  claim result
    == if event is :move(move, _) { moves.obstacle(old changing.plan.tree, move) } else { none }

  // A refusal changes nothing: not the plan, its history, the trial or what's stored.
  claim if result is not none { identical(changing, old changing) and save never called }
  claim if event.is_trial() { changing.plan == old changing.plan and save never called }

  // Whenever the plan changes, the new one is saved, and nothing else ever is.
  claim save.calls.size == if changing.plan == old changing.plan { 0 } else { 1 }
  claim if changing.plan != old changing.plan { save(changing.plan) called }

  former = copy changing.plan
  obstacle = changing.apply(event)
  if changing.plan != former { save(changing.plan) }
  obstacle
}

fn save(changed: Plan) {
  if @keeper.save(json.encode(changed.recipe())) {
    (@seen, @unsaved) = (changed, none)
  } else {
    @unsaved = changed
  }
}

// Takes up a plan that another tab has stored, even at the cost of changes that weren't.
fn take_up_stored() {
  is_cleared = store.read(:plan) is none
  newest = if is_cleared { Plan() } else { in_storage() else return }
  if newest == @seen { return }
  former = replace(edit @seen, newest)
  if @unsaved is some(ours) {
    // Storage that's been cleared has no work to make way for.
    if is_cleared { return }
    if not ours.is_same_as(former) and not ours.is_same_as(@seen) {
      notices.report_loss(damage.lost_plan)
    }
  }

  @unsaved = none
  @current.apply(:outside_change(@seen))
}
