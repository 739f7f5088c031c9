// Where each site is marked on the sheet.
import ../rules/sites { Site }
import ./projection { Point }

pub fn foot(site: Site) -> Point { projection.on_ground(site.place) }

// The middle of the label at the top of the site's mast, where its radio paths meet.
pub fn head(site: Site) -> Point {
  base = foot(site)
  Point { ..base, y: base.y - if site.is_hub() { 38.0 } else { 21.0 } }
}
