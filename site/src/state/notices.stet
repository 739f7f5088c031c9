// Telling the engineer whenever work is left out or lost.
import storage
import widgets/toasts
import ../rules/damage { Damage, Stored }

pub fn tell(words: Str) { toasts.show(words, kind: :warning, duration: 0s) }

// Watches one stored text. Damage gets one notice, however often it's looked at.
pub helper watch(stored: Stored, key: Str) {
  var reported: List<Damage> = []
  live other_tabs = storage.watch(key, on.outside_change: check())

  pub fn check(is_loading: Bool = false) {
    found: List<Damage> = if Storage.get(:local, key) is some(text) {
      damage.find(stored, text)
    } else {
      []
    }

    fresh = found.filter(it => not @reported.has(it))
    @reported = found
    if fresh.is_empty() { return }
    tell(fresh.map(it => damage.notice(it.work, is_loading)).join(" "))
  }

  task check_on_loading_and_waking {
    check(is_loading: true)
    loop {
      await Window.wait_for(["visibilitychange"])
      check()
    }
  }
}
