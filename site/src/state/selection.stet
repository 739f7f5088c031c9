// The site that the engineer is looking at, and her attempts to move it.
import widgets/toasts
import ../rules/moves { Move }
import ../rules/sites { Site }
import ../rules/wording
import ./desk

pub var site = Site.rime

pub fn select(chosen: Site) { @site = chosen }

pub fn refuse(reason: Str) { toasts.show(reason, kind: :error, duration: 10s) }

// Every way of moving a branch ends here.
pub fn try_move(move: Move, before: Site? = none) {
  select(move.site)
  desk.make_move(move, before) catch obstacle { refuse(wording.refusal(desk.tree, move, obstacle)) }
}
