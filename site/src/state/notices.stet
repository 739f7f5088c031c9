// Telling the engineer what was refused, left out or lost.
import widgets/toasts

// Says why something that she asked for wasn't done.
pub fn refuse(reason: Str) { toasts.show(reason, kind: :error, duration: 10s) }

// Says that work has been left out or lost. This stays until it's dismissed.
pub fn report_loss(words: Str) { toasts.show(words, kind: :warning, duration: 0s) }
