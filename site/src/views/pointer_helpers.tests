import test_tabs { BrowserTab, css }
import ../art/markers
import ../art/projection { Point, sheet_width }
import ../rules/sites { Site }
import ./helpers { row }

// A place in the window, which stays put even if the page moves under it.
pub data Spot { x: F64, y: F64 }

pub fn Spot.toward(self, other: Spot, pixels: F64) -> Spot {
  (across, down) = (other.x - @x, other.y - @y)
  share = pixels / (across * across + down * down).sqrt()
  Spot { x: @x + across * share, y: @y + down * share }
}

pub fn middle(tab: BrowserTab, target: Str) -> Spot {
  box = tab.bounding_box(target)
  Spot { x: box.x + box.width / 2.0, y: box.y + box.height / 2.0 }
}

pub fn spot_of(tab: BrowserTab, site: Site) -> Spot {
  middle(tab, css("[data-marker={site.name}] .plate"))
}

// The point of the drawing that's at this spot just now.
pub fn point_under(tab: BrowserTab, spot: Spot) -> Point {
  sheet = tab.bounding_box(css("#drawing"))
  scale = sheet_width / sheet.width
  Point { x: (spot.x - sheet.x) * scale, y: (spot.y - sheet.y) * scale }
}

// A finger or a mouse, which goes by the points of the drawing.
pub data Pointer { tab: BrowserTab, is_finger: Bool = false }

pub fn Pointer.press(self, at: Point) {
  if @is_finger { return @tab.finger_down(css("#drawing"), at.x, at.y) }
  @slide(at)
  @tab.pointer_down()
}

pub fn Pointer.slide(self, to: Point) {
  if @is_finger {
    @tab.finger_move(css("#drawing"), to.x, to.y)
  } else {
    @tab.point_at(css("#drawing"), to.x, to.y)
  }
}

pub fn Pointer.lift(self) {
  if @is_finger { @tab.finger_up() } else { @tab.pointer_up() }
}

// Drags one site's marker over another's, and doesn't let go.
pub fn Pointer.pull(self, site: Site, to: Site) {
  @press(markers.head(site))
  @slide(markers.head(to))
}

// Drags a row of the outline, by way of another, to the gap above `next`.
pub fn drop_above(tab: BrowserTab, site: Site, next: Site) {
  tab.hover(row(site))
  tab.pointer_down()
  tab.point_at(row(:g1), 40.0, 14.0)
  tab.point_at(row(next), 40.0, 2.0)
  tab.pointer_up()
}
