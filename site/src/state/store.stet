// Writing to the browser's storage, and saying so when that fails. The page's slots only read,
// since one whose save has failed goes on showing that value, and no longer hears other tabs.
import ../rules/damage { Stored }
import ./notices

// Whether she has dismissed the warning since the last change that couldn't be stored.
pub var is_warning_dismissed = false

// If `is_damaged`, the text that's there is set aside first. Returns whether it all worked.
pub fn write(stored: Stored, key: Str, text: Str, is_damaged: Bool) -> Bool {
  // No save fails without a word.
  claim after Storage.set(_, _, _) returned false { report_failure(stored) called }
  claim if result { Storage.set(:local, key, text) returned true }

  if (not is_damaged or set_aside(key)) and Storage.set(:local, key, text) { return true }

  report_failure(stored)
  false
}

// Copies a text that can't be read to a key of its own. Returns false if there's no room.
fn set_aside(key: Str) -> Bool {
  damaged = Storage.get(:local, key) else return true
  var aside = "{key}.unread", number = 1
  while Storage.get(:local, aside) is some(earlier) and earlier != damaged {
    number += 1
    aside = "{key}.unread.{number}"
  }

  Storage.set(:local, aside, damaged)
}

// Planning goes on without storage, but the log only ever shows what's stored.
fn report_failure(stored: Stored) {
  if stored == :log {
    return notices.refuse(
      "The browser's storage is full or turned off, so the field log stays as it was."
    )
  }

  @is_warning_dismissed = false
}

pub fn dismiss_warning() { @is_warning_dismissed = true }
