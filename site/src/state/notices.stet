// Telling the engineer what was refused, left out or lost.
import storage
import widgets/toasts
import ../rules/damage { Damage, Stored }

// Says why something that she asked for wasn't done.
pub fn refuse(reason: Str) { toasts.show(reason, kind: :error, duration: 10s) }

// Says that work has been left out or lost. This stays until it's dismissed.
pub fn report_loss(words: Str) { toasts.show(words, kind: :warning, duration: 0s) }

// Watches one stored text. Damage gets one notice, however often it's looked at.
pub helper watch(stored: Stored, key: Str) {
  var reported: List<Damage> = []
  live other_tabs = storage.watch(key, on.outside_change: check())

  pub fn check(is_loading: Bool = false) {
    found: List<Damage> = if Storage.get(:local, key) is some(text) {
      damage.find(stored, text)
    } else {
      []
    }

    fresh = found.filter(it => not @reported.has(it))
    @reported = found
    if fresh.is_empty() { return }
    report_loss(fresh.map(it => damage.notice(it.work, is_loading)).join(" "))
  }

  task check_on_loading_and_waking {
    check(is_loading: true)
    loop {
      await Window.wait_for(["visibilitychange"])
      check()
    }
  }
}
