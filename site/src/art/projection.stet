// How the ground is laid on the sheet: as a round block, seen from high in the south.
import ../rules/terrain { Place }

pub const sheet_width = 1000.0
pub const sheet_height = 770.0
pub const block_radius = 12.0

const units_per_km = 39.0
const foreshortening = 0.7
const height_stretch = 1.4

pub data Point { x: F64, y: F64 }

pub fn Point.distance_to(self, other: Point) -> F64 { (other.x - @x).hypot(other.y - @y) }

// The point as it's written in an SVG path.
pub fn Point.pair(self) -> Text { "{@x.round_to(1)} {@y.round_to(1)}" }

pub fn at_height(place: Place, meters: F64) -> Point {
  up = place.north * foreshortening + meters / 1000.0 * height_stretch
  Point { x: sheet_width / 2.0 + place.east * units_per_km, y: 395.0 - up * units_per_km }
}

pub fn on_ground(place: Place) -> Point { at_height(place, terrain.height(place)) }

// The place at a bearing and a distance from the crater.
pub fn polar(bearing: F64, radius: F64) -> Place {
  Place(radius * bearing.to_radians().sin(), radius * bearing.to_radians().cos())
}

// An SVG path through the points.
pub fn stroke(points: [Point]) -> Text { "M" + points.map(point => point.pair()).join(" ") }
