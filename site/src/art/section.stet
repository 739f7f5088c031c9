// How the profile of a radio path is laid out in its figure.
import ../rules/radio { Sample }
import ./projection { Point, stroke }

pub const width = 720.0
pub const height = 132.0
pub const left = 52.0
pub const right = 708.0
pub const floor = 112.0
const ceiling = 8.0

// `low` and `high` are the meters at the bottom and the top of the figure.
pub type Section { samples: List<Sample>, pub readonly low: F64, pub readonly high: F64 }

pub fn Section.new(samples: [Sample]) -> Section {
  heights = samples.flat_map(sample => [sample.ground, sample.beam])
  (some(lowest), some(highest)) =
    (heights.min(), heights.max()) else panic("a profile has two ends")
  Section {
    samples,
    low: (lowest / 200.0 - 0.5).floor() * 200.0,
    high: (highest / 200.0).ceil() * 200.0,
  }
}

pub fn Section.point(self, share: F64, meters: F64) -> Point {
  Point {
    x: left + (right - left) * share,
    y: floor - (floor - ceiling) * (meters - @low) / (@high - @low),
  }
}

pub fn Section.ground(self) -> Text {
  stroke(@samples.map(sample => @point(sample.share, sample.ground))) + "V{floor}H{left}Z"
}

// The ground that stands above the beam.
pub fn Section.obstruction(self) -> Text {
  stroke(@samples.map(sample => @point(sample.share, max(sample.ground, sample.beam)))) + "Z"
}
