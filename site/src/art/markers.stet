// Where each site is marked on the sheet.
import ../rules/sites { Site }
import ./projection { Point }

const label_radius = 17.0

pub fn foot(site: Site) -> Point { projection.on_ground(site.place) }

// The middle of the label at the top of the site's mast, where its radio paths meet.
pub fn head(site: Site) -> Point {
  base = foot(site)
  Point { ..base, y: base.y - if site.is_hub() { 38.0 } else { 21.0 } }
}

pub fn path(from: Site, to: Site) -> Text { projection.stroke([head(from), head(to)]) }

// The site whose label or mast is at a point of the sheet, or close to it.
pub fn site_at(point: Point) -> Site? {
  if Site.all.first_where(site => head(site).distance_to(point) <= label_radius) is some(labeled) {
    return labeled
  }

  nearest = try Site.all.min_by(site => distance(site, point))
  if distance(nearest, point) <= 28.0 { nearest } else { none }
}

// A label counts as nearer than a neighbor's foot, since it's the larger target.
fn distance(site: Site, point: Point) -> F64 {
  min(head(site).distance_to(point), foot(site).distance_to(point) + 8.0)
}
