// The site that the engineer is looking at, and her attempts to move it.
import ../rules/moves { Move }
import ../rules/sites { Hub, Site }
import ../rules/wording
import ./desk
import ./job
import ./notices

pub var site = Site.rime

// The hub that she's looking toward from there, if it isn't just the site's parent.
var sighted: Hub? = none

pub live path = Move { site: @site, parent: @sighted else desk.tree.parent(@site) }

pub fn select(chosen: Site) {
  (@site, @sighted) = (chosen, none)
  job.leave_step()
}

// Looks along the path that a move would use, without making the move.
pub fn sight(move: Move) {
  select(move.site)
  @sighted = move.parent
}

// Every way of moving a branch ends here.
pub fn try_move(move: Move, before: Site? = none) {
  claim desk.apply.calls.size == 1
  claim before desk.apply(event) { event == :move(move, before: before) }

  select(move.site)
  if desk.apply(:move(move, before: before)) is some(obstacle) {
    sight(move)
    notices.refuse(wording.refusal(desk.tree, move, obstacle))
  }
}
