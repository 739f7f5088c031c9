// What's common to keeping work in the browser. desk.stet, shelf.stet and field.stet each keep one
// text there. Each has a slot to decode it and a `keeper` to save it, and looks again on `waking`.
// No slot ever writes, since one whose save has failed goes on showing that value, and no longer
// hears other tabs.
import storage
import ../rules/damage { Damage }
import ./notices

// A slot is given one of these, since saved/ only guards a key that's a constant.
pub const plan_key = "kaldra.plan"
pub const shelf_key = "kaldra.shelf"
pub const log_key = "kaldra.log"

pub table Stored | key: Str {
  plan           | plan_key
  shelf          | shelf_key
  log            | log_key
}

// How a failed write is reported. Either the change is kept unsaved, which brings back the page's
// warning, or it's refused in these words.
pub type IfFull = warn | refuse(Text)

// Whether she has dismissed the warning since the last change that couldn't be stored.
pub var is_warning_dismissed = false

pub fn dismiss_warning() { @is_warning_dismissed = true }

// What's really stored just now, whether or not this tab has heard of it.
pub fn read(stored: Stored) -> Text? { Storage.get(:local, stored.key) }

// A tab that was frozen may not have heard of another's save, and so has to look when it wakes.
// That's all that a slot needs, since it hears the rest by itself.
pub helper waking(on.wake) {
  task wait_to_wake {
    loop {
      await Window.wait_for(["visibilitychange"])
      on.wake()
    }
  }
}

// For code that reads the text itself, this runs `on.change` whenever another tab may have stored
// one.
pub helper watch(stored: Stored, on.change) {
  live other_tabs = storage.watch(stored.key, on.outside_change: on.change())
  live wakes = waking(on.wake: on.change())
}

// Saves one text, and reports any damage to it. It takes no handler for its owner, since the claims
// would then have to allow for a save running any of the page's handlers.
pub helper keeper(stored: Stored, if_full: IfFull) {
  // The text that was last checked, and the damage that it has.
  var checked: Text? = none
  var found: List<Damage> = []

  live other_tabs = watch(stored, on.change: report_damage())

  task look_on_loading { report_damage(is_loading: true) }

  // Returns whether the text was stored.
  pub fn save(text: Str) -> Bool {
    // Damage is reported before it's set aside. The second check then forgets it, so that it gets
    // a new notice if it comes back.
    report_damage()
    is_stored = write(stored, text, @found.any(it => it.spoils_whole_text()), if_full)
    report_damage()
    is_stored
  }

  // Damage gets one notice, however often it's looked at.
  pub fn report_damage(is_loading: Bool = false) {
    text = read(stored)
    if text == @checked { return }
    reported = replace(edit @found, damage_in(stored, text))
    @checked = text
    fresh = @found.filter(it => not reported.has(it))
    if fresh.is_empty() { return }
    notices.report_loss(fresh.map(it => damage.notice(it.unread, is_loading)).join(" "))
  }
}

fn damage_in(stored: Stored, text: Str?) -> List<Damage> {
  present = text else return []
  match stored {
    :plan => damage.in_plan(present)
    :shelf => damage.in_shelf(present)
    :log => damage.in_log(present)
  }
}

// If `is_unreadable`, the text that's there is set aside first. Returns whether it all worked.
fn write(stored: Stored, text: Str, is_unreadable: Bool, if_full: IfFull) -> Bool {
  // No save fails without a word.
  claim after Storage.set(_, _, _) returned false { report_failure(if_full) called }
  claim if result { Storage.set(:local, stored.key, text) returned true }

  if (not is_unreadable or set_aside(stored.key)) and Storage.set(:local, stored.key, text) {
    return true
  }

  report_failure(if_full)
  false
}

// Copies a text that can't be read to a key of its own. Returns false if there's no room.
fn set_aside(key: Str) -> Bool {
  damaged = Storage.get(:local, key) else return true
  var aside = "{key}.unread", number = 1
  while Storage.get(:local, aside) is some(earlier) and earlier != damaged {
    number += 1
    aside = "{key}.unread.{number}"
  }

  Storage.set(:local, aside, damaged)
}

fn report_failure(if_full: IfFull) {
  match if_full {
    :warn => @is_warning_dismissed = false
    :refuse(reason) => notices.refuse(reason)
  }
}
