// The radio path between two sites: whether the ground blocks it, and how much it can carry.
import ./sites { Site }
import ./terrain { Place }

// A point on a path, `share` of the way along it. The heights are in meters above the sea.
pub data Sample { share: F64, place: Place, ground: F64, beam: F64 }

// It's negative where the beam is underground.
pub fn Sample.clearance(self) -> F64 { @beam - @ground }

// The ground and the straight beam between two antennas, at even steps and at both ends.
pub fn profile(from: Site, to: Site, steps: Size = 200) -> List<Sample> {
  (start, end) = (from.antenna_height(), to.antenna_height())
  List.filled_by(steps + 1, step => {
    share = F64(step) / F64(steps)
    place = from.place.toward(to.place, share)
    Sample { share, place, ground: terrain.height(place), beam: start + (end - start) * share }
  })
}

// Where the beam is nearest to the ground, or deepest in it.
pub fn tightest(from: Site, to: Site) -> Sample {
  profile(from, to).min_by(sample => sample.clearance()) else panic("a profile has two ends")
}

// Every path is surveyed once, when the page is built.
const clear_paths: List<List<Bool>> =
  Site.all.map(from => { Site.all.map(to => tightest(from, to).clearance() >= 0.0) })

pub fn has_sight(from: Site, to: Site) -> Bool { clear_paths[Int(from)][Int(to)] }

// In kilometers.
pub fn length(from: Site, to: Site) -> F64 { from.place.distance_to(to.place) }

// What a link can carry, in kbit/s. A longer one has a weaker signal, and so carries less.
pub fn capacity(from: Site, to: Site) -> Int {
  // The bands go by the length that the page shows.
  shown = length(from, to).round_to(1)
  if shown <= 8.0 { 160 } else if shown <= 12.0 { 128 } else { 64 }
}

// Where to point the antenna, in whole degrees clockwise from north.
pub fn bearing(from: Site, to: Site) -> Int {
  from.place.bearing_to(to.place).round().to_int_clamped(0, 360) % 360
}

// How far to raise the antenna, in degrees above the level.
pub fn tilt(from: Site, to: Site) -> F64 {
  (to.antenna_height() - from.antenna_height()).atan2(length(from, to) * 1000.0).to_degrees()
}
