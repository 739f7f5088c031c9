// A site that's being dragged across the drawing toward a new parent.
import ../art/markers
import ../art/projection { Point }
import ../rules/moves { Move }
import ../rules/sites { Hub, Site }
import ../rules/wording
import ./desk
import ./layout
import ./selection

// `pointer` tells the finger that holds the site from any other.
pub data Grip { site: Site, pointer: Int, at: Point }

pub var grip: Grip? = none

// A press only becomes a drag once it has left its own marker.
pub live pulled = if @grip is some(grip) and markers.site_at(grip.at) != grip.site {
  some(grip)
} else {
  none
}

pub fn grab(site: Site, pointer: Int) {
  layout.measure()
  @grip = Grip { site, pointer, at: markers.head(site) }
  selection.select(site)
}

pub fn pull(pointer: Int, to: Point, over: Site?) {
  site = held_by(pointer) else return
  @grip = Grip { site, pointer, at: to }
  if over is some(target) and target != site and Hub.of(target) is some(parent) {
    selection.sight(Move { site, parent })
  } else {
    selection.select(site)
  }
}

pub fn release(pointer: Int, over: Site?) {
  site = held_by(pointer) else return
  cancel()
  target = over else return
  if target == site or target == desk.tree.parent(site) { return }
  parent = Hub.of(target) else return selection.refuse(
    "{wording.subject(site)} can't send to {target.title()}. An instrument has no receiver."
  )

  selection.try_move(Move { site, parent })
}

pub fn cancel() {
  if @grip.take() is some(dropped) { selection.select(dropped.site) }
}

fn held_by(pointer: Int) -> Site? {
  if @grip is some(grip) and grip.pointer == pointer { grip.site } else { none }
}
