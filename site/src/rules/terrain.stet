// The ground of Mount Kaldra, an invented volcano: a gullied cone with a crater, in a ring of
// hills.

// A place on the map, in kilometers from the middle of the crater.
pub data Place { east: F64, north: F64 }

pub fn Place.new(east: F64, north: F64) -> Place { Place { east, north } }

pub const crater = Place(0.0, 0.0)

pub fn Place.distance_to(self, other: Place) -> F64 {
  (other.east - @east).hypot(other.north - @north)
}

// Degrees clockwise from north.
pub fn Place.bearing_to(self, other: Place) -> F64 {
  (other.east - @east).atan2(other.north - @north).to_degrees().floor_mod(360.0)
}

// The place that lies this share of the way to `other`.
pub fn Place.toward(self, other: Place, share: F64) -> Place {
  Place(@east + (other.east - @east) * share, @north + (other.north - @north) * share)
}

// A hill is a crest that falls from its peak to its tail. It adds `rise` meters to the ground, and
// `width` is in kilometers.
pub table Hill | label: Str    | peak: Place       | tail: Place       | rise: F64 | width: F64 {
  rime         | "Rime Ridge"  | Place(-6.0, 3.6)  | Place(-3.9, 2.3)  | 950.0     | 1.05
  horn         | "North Horn"  | Place(0.6, 7.3)   | Place(1.6, 7.1)   | 1000.0    | 1.15
  raven        | "Raven Crag"  | Place(8.6, 4.2)   | Place(9.0, 2.6)   | 1000.0    | 1.2
  cinder       | "Cinder Knob" | Place(7.8, -4.6)  | Place(8.2, -5.2)  | 850.0     | 1.25
  goat         | "Goat Bluff"  | Place(0.4, -7.0)  | Place(1.8, -6.8)  | 600.0     | 1.0
  beacon       | "Old Beacon"  | Place(-9.8, -0.6) | Place(-9.6, -1.6) | 600.0     | 1.15
  tor          | "Far Tor"     | Place(-7.0, 7.8)  | Place(-7.5, 7.2)  | 850.0     | 1.3
  mill         | "Mill Hill"   | Place(-4.0, -5.0) | Place(-4.3, -5.6) | 450.0     | 0.95
}

// The meters that this hill adds to the ground at a place.
fn Hill.rise_at(self, place: Place) -> F64 {
  (east, north) = (@tail.east - @peak.east, @tail.north - @peak.north)
  along = (place.east - @peak.east) * east + (place.north - @peak.north) * north
  share = (along / (east * east + north * north)).clamp(0.0, 1.0)
  off_crest = place.distance_to(@peak.toward(@tail, share)) / @width
  @rise * (1.0 - 0.55 * share * share) * (-off_crest * off_crest.sqrt()).exp()
}

// Eleven wandering gullies, which are deepest halfway down the cone.
fn gully_depth(radius: F64, angle: F64) -> F64 {
  wander = 0.7 * (radius * 0.8).sin() + 0.9 * (2.0 * angle).sin()
  reach = radius / 3.2
  170.0 * ((angle * 5.5 + wander).sin().abs() - 0.6) * reach * reach * (2.0 - 2.0 * reach).exp()
}

fn hummocks(place: Place) -> F64 {
  across = (place.east * 1.3 + 1.7 * (place.north * 0.7).sin()).sin()
  along = (place.north * 1.1 + 1.3 * (place.east * 0.9).sin()).sin()
  35.0 * across * along
}

// Meters above the sea.
pub fn height(place: Place) -> F64 {
  radius = crater.distance_to(place)
  cone = 320.0 + 3900.0 * (-radius / 3.5).exp()
  bowl = 1300.0 * max(0.0, 1.0 - radius / 0.75)
  gully = gully_depth(radius, place.east.atan2(place.north))
  cone - bowl - gully + Hill.all.sum(hill => hill.rise_at(place)) + hummocks(place)
}

// The six sides of the volcano, clockwise from north. Each spans 60 degrees.
pub table Flank | label: Str  | short: Str {
  north         | "North"     | "N"
  northeast     | "Northeast" | "NE"
  southeast     | "Southeast" | "SE"
  south         | "South"     | "S"
  southwest     | "Southwest" | "SW"
  northwest     | "Northwest" | "NW"
}

// The bearing of the flank's middle from the crater.
pub fn Flank.bearing(self) -> F64 { F64(Int(self)) * 60.0 }

pub fn flank_at(place: Place) -> Flank {
  Flank.all[(crater.bearing_to(place) / 60.0).round().to_int_clamped(0, 6) % 6]
}

// What a field crew would call the ground at a place.
pub fn landform(place: Place) -> Text {
  if crater.distance_to(place) < 2.0 { return "the summit cone" }
  if Hill.all.first_where(hill => hill.rise_at(place) > 200.0) is some(hill) {
    return "the shoulder of {hill.label}"
  }

  "the {flank_at(place).name} flank"
}
