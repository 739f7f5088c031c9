// A site that's being dragged across the drawing toward a new parent.
import ../art/markers
import ../art/projection { Point }
import ../rules/moves { Move }
import ../rules/sites { Hub, Site }
import ../rules/wording
import ./desk
import ./notices
import ./selection

// A click or a tap may slip by this many pixels. On a phone, a hub can be 18 from its neighbor.
const slip = 10.0

// `pointer` tells the finger that holds the site from any other. `at` is on the sheet, but `start`
// is in the window, so that only the hand's own movement can make a press into a drag.
pub data Grip { site: Site, pointer: Int, start: Point, at: Point, is_drag: Bool = false }

pub var grip: Grip? = none

// A drag only shows once it has left its own marker.
pub live pulled = if @grip is some(grip) and markers.site_at(grip.at) != grip.site {
  some(grip)
} else {
  none
}

pub fn grab(site: Site, pointer: Int, start: Point) {
  @grip = Grip { site, pointer, start, at: markers.head(site) }
  selection.select(site)
}

pub fn pull(pointer: Int, in_window: Point, to: Point, over: Site?) {
  held = held_by(pointer) else return
  if not held.is_drag and held.start.distance_to(in_window) <= slip { return }
  @grip = Grip { ..held, at: to, is_drag: true }
  site = held.site
  if over is some(target) and target != site and Hub.of(target) is some(parent) {
    selection.sight(Move { site, parent })
  } else {
    selection.select(site)
  }
}

pub fn release(pointer: Int, over: Site?) {
  // A click or a tap never changes the plan, whatever is under it when it ends.
  claim before desk.apply(_) {
    any held_by(_) returned some(held) { held.is_drag }
  }

  held = held_by(pointer) else return
  cancel()
  if not held.is_drag { return }
  (site, target) = (held.site, over else return)
  if target == site or target == desk.tree.parent(site) { return }
  parent = Hub.of(target) else return notices.refuse(
    "{wording.subject(site)} can't send to {target.title()}. An instrument has no receiver."
  )

  selection.try_move(Move { site, parent })
}

pub fn cancel() {
  if @grip.take() is some(dropped) { selection.select(dropped.site) }
}

fn held_by(pointer: Int) -> Grip? {
  if @grip is some(grip) and grip.pointer == pointer { grip } else { none }
}
