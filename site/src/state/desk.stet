// The session, whose plan is kept in the browser. Only this file can change either.
import json
import storage
import ../rules/damage
import ../rules/moves { Obstacle }
import ../rules/plan { Plan }
import ../rules/session { Event, Session }
import ./field
import ./notices
import ./store

const storage_key = "kaldra.plan"

live stored = storage.slot(
  storage_key,
  Plan().recipe(),
  from_text: plan.read_recipe,
  on.outside_change: catch_up(),
)

live damage_watch = notices.watch(:plan, storage_key)
live stored_plan = @stored.value.plan() else panic("only a sound recipe is read or saved")

var current = Session(@stored_plan)

// The stored plan, as this tab last read or wrote it, and the one that it has since failed to
// store.
var seen = @stored_plan
var unsaved: Plan? = none

// What's stored is always the plan that's shown, unless saving that has failed.
tested claim @stored_plan == @seen and (@unsaved else @seen) == @current.plan

pub live working = @current.plan
pub live tree = @working.tree
pub live down = @current.down
pub live can_undo = @current.can_undo()
pub live can_redo = @current.can_redo()

// Returns the obstacle, if the event is a move that's refused.
pub fn apply(event: Event) -> ignorable Obstacle? {
  claim never uses field.save
  claim apply_and_save.calls.size == 1
  claim before apply_and_save(_, passed) { passed == event }

  // A change is made to the newest plan, even if this tab hasn't heard of that.
  if not event.is_trial() { @stored.read_again() }
  var next = copy @current
  obstacle = apply_and_save(edit next, event)
  @current = next
  obstacle
}

// The plans that opening another would replace. There's a second only if this tab's saves are
// failing, when the stored plan isn't the one that's shown.
pub fn at_stake() -> List<Plan> {
  @stored.read_again()
  in_storage = plan.read_recipe(Storage.get(:local, storage_key) else "")?.plan()
  if in_storage is some(other) and other != @working { [@working, other] } else { [@working] }
}

pub fn is_still_at_stake(plans: [Plan]) -> Bool { at_stake() == plans }

fn apply_and_save(edit kept: Session, event: Event) -> Obstacle? {
  claim result
    == if event is :move(move, _) { moves.obstacle(old kept.plan.tree, move) } else { none }

  // A refusal changes nothing: not the plan, its history, the trial or what's stored.
  claim if result is not none { identical(kept, old kept) and save never called }
  claim if event.is_trial() { kept.plan == old kept.plan and save never called }

  // Whenever the plan changes, the new one is saved, and nothing else ever is.
  claim save.calls.size == if kept.plan == old kept.plan { 0 } else { 1 }
  claim if kept.plan != old kept.plan { save(kept.plan) called }

  former = copy kept.plan
  obstacle = kept.apply(event)
  if kept.plan != former { save(kept.plan) }
  obstacle
}

// A save sets damaged text aside, so that's reported first, and then forgotten.
fn save(changed: Plan) {
  @damage_watch.check()
  if store.write(:plan, storage_key, json.encode(changed.recipe()), @stored.is_unreadable) {
    (@seen, @unsaved) = (changed, none)
    @stored.read_again()
  } else {
    @unsaved = changed
  }

  @damage_watch.check()
}

// Takes up a plan that another tab has stored, even at the cost of changes that weren't.
fn catch_up() {
  if @stored_plan == @seen { return }
  former = replace(edit @seen, @stored_plan)
  if @unsaved is some(ours) {
    // Storage that's been cleared has no work to make way for.
    if @stored.found is none { return }
    if not ours.is_same_as(former) and not ours.is_same_as(@seen) { notices.tell(damage.lost_plan) }
  }

  @unsaved = none
  store.withdraw_warning(:plan)
  @current.apply(:outside_change(@seen))
}

// A tab that was frozen may not have heard of another's save.
task read_on_waking {
  loop {
    await Window.wait_for(["visibilitychange"])
    @stored.read_again()
  }
}
