// The field log, which is kept in the browser. Only this file can change it.
//
// It does so by `add` and `remove`, and each claims to leave the plan, its history, the trial and
// the arrangements alone. One function for both could say that once, but the proof of app.stet's
// rules on when the log is saved then doesn't finish.
import json
import locale
import storage
import ../rules/archive { Shelf }
import ../rules/field_log { Log, Record }
import ../rules/moves { Move }
import ../rules/plan { Plan }
import ../rules/wording
import ./desk
import ./job
import ./notices
import ./store

live slot = storage.slot(store.log_key, Log().record(), from_text: field_log.read_record)

// The log only ever shows what's stored. So unlike the plan and the arrangements, it has no unsaved
// changes to keep or to give up.
live keeper = store.keeper(
  :log,
  :refuse("The browser's storage is full or turned off, so the field log stays as it was."),
)

live wakes = store.waking(on.wake: @slot.read_again())

pub live log = @slot.value.log() else panic("only a sound record is read or saved")
pub live tree = @log.network()
pub live steps = @log.steps_to(desk.working)

// The field network of the log that's really stored, which may not be the one that this tab has.
pub fn in_storage() -> Plan? {
  field_log.read_record(try store.read(:log))?.log()?.arrangement()
}

// Whether the log is still the one that was `seen`. If it isn't, this says so.
pub fn is_still(seen: Log) -> Bool {
  read_newest()
  if @log == seen { return true }
  notices.refuse("The field log has changed in another tab, so nothing was done.")
  false
}

// Logs a move if it's allowed in the field, as the newest log has it. Returns whether it did.
pub fn add(move: Move) -> ignorable Bool {
  claim never uses desk.apply
  claim never uses Shelf.put
  claim never uses Shelf.remove

  read_newest()
  today = locale.local_date(Clock.now()) else panic("the device has a time zone")
  var next = copy @log
  next.add(@log.entry_for(move, today, desk.working)) catch refusal {
    notices.refuse(wording.log_refusal(@tree, move, refusal))
    return false
  }

  save(next)
}

// Whether an entry of the log that was `seen` could be removed now. If not, this says why.
pub fn can_remove(seen: Log, index: Size) -> Bool { without(seen, index) is not none }

pub fn remove(seen: Log, index: Size) {
  claim never uses desk.apply
  claim never uses Shelf.put
  claim never uses Shelf.remove

  if without(seen, index) is some(next) { save(next) }
}

fn without(seen: Log, index: Size) -> Log? {
  if not is_still(seen) { return none }
  seen.without(index) catch conflict {
    notices.refuse(wording.removal_refusal(seen, index, conflict))
    return none
  }
}

fn save(changed: Log) -> ignorable Bool {
  if not @keeper.save(json.encode(changed.record())) { return false }
  @slot.read_again()
  job.leave_step()
  true
}

// Every change is judged on the newest log. It may be refused, and so never get as far as the save
// that would report damage.
fn read_newest() {
  @slot.read_again()
  @keeper.report_damage()
}
