// The sites of the network: what each one is, and where it stands.
import json { Json }
import ./terrain { Flank, Hill, Place }

// `rate` is the data that a site makes, in kbit/s. `points` is its share of the volcano's coverage,
// and the points of all the sites add up to 100.
pub table Kind | label: Str    | rate: Size | points: Size {
  observatory  | "Observatory" | 0          | 0
  repeater     | "Repeater"    | 0          | 0
  seismometer  | "Seismometer" | 16         | 8
  tiltmeter    | "Tiltmeter"   | 4          | 4
  gas_sensor   | "Gas sensor"  | 8          | 2
}

pub table Site | code: Str | label: Str     | kind: Kind   | place: Place {
  observatory  | "OBS"     | "Observatory"  | :observatory | Place(-8.6, -6.8)
  rime         | "R1"      | "Rime Ridge"   | :repeater    | Hill.rime.peak
  tor          | "R2"      | "Far Tor"      | :repeater    | Hill.tor.peak
  horn         | "R3"      | "North Horn"   | :repeater    | Hill.horn.peak
  raven        | "R4"      | "Raven Crag"   | :repeater    | Hill.raven.peak
  cinder       | "R5"      | "Cinder Knob"  | :repeater    | Hill.cinder.peak
  goat         | "R6"      | "Goat Bluff"   | :repeater    | Hill.goat.peak
  mill         | "R7"      | "Mill Hill"    | :repeater    | Hill.mill.peak
  beacon       | "R8"      | "Old Beacon"   | :repeater    | Hill.beacon.peak
  s1           | "S1"      | "Icefall"      | :seismometer | Place(-2.4, 5.0)
  s2           | "S2"      | "Black Tarn"   | :seismometer | Place(-3.2, 9.2)
  s3           | "S3"      | "Birch Flat"   | :seismometer | Place(5.0, 6.4)
  s4           | "S4"      | "Lahar Gate"   | :seismometer | Place(6.4, 1.0)
  s5           | "S5"      | "Lava Tube"    | :seismometer | Place(5.0, -2.0)
  s6           | "S6"      | "Sheepfold"    | :seismometer | Place(-1.4, -4.6)
  s7           | "S7"      | "Quarry"       | :seismometer | Place(-6.4, -2.2)
  s8           | "S8"      | "Moraine"      | :seismometer | Place(-7.8, 1.2)
  t1           | "T1"      | "Cold Col"     | :tiltmeter   | Place(2.4, 5.1)
  t2           | "T2"      | "The Bulge"    | :tiltmeter   | Place(3.8, 2.4)
  t3           | "T3"      | "Rift Edge"    | :tiltmeter   | Place(3.2, -3.6)
  t4           | "T4"      | "Long Scree"   | :tiltmeter   | Place(1.3, -3.7)
  t5           | "T5"      | "Pumice Bench" | :tiltmeter   | Place(-3.6, -1.9)
  t6           | "T6"      | "Snow Hollow"  | :tiltmeter   | Place(-4.4, 6.2)
  g1           | "G1"      | "Soda Spring"  | :gas_sensor  | Place(-0.9, 5.8)
  g2           | "G2"      | "Yellow Vent"  | :gas_sensor  | Place(1.9, 0.2)
  g3           | "G3"      | "The Kettle"   | :gas_sensor  | Place(1.7, -1.6)
  g4           | "G4"      | "Brimstone"    | :gas_sensor  | Place(-0.3, -2.0)
  g5           | "G5"      | "Hiss Gully"   | :gas_sensor  | Place(-1.8, -1.0)
  g6           | "G6"      | "Steam Cave"   | :gas_sensor  | Place(-2.1, 1.2)
}

pub Site is Json

// The procedure lists sites by their codes alone.
claim every a: Site {
  every b: Site { a == b or a.code != b.code }
}

// A hub is a site that others can send to. An instrument has no receiver, so it's always a leaf.
pub type Hub = Site where it.is_hub()

pub fn Site.is_hub(self) -> Bool { @kind is :observatory | :repeater }

pub const hubs: List<Hub> = Site.all.filter_map(site => Hub.of(site))
pub const repeaters: List<Site> = Site.all.filter(site => site.kind == :repeater)
pub const instruments: List<Site> = Site.all.filter(site => not site.is_hub())

// What a sentence calls the site.
pub fn Site.title(self) -> Text {
  match @kind {
    :observatory => "the observatory"
    :repeater => @label
    else => "{@code} {@label}"
  }
}

pub fn Site.flank(self) -> Flank { terrain.flank_at(@place) }

// The height of the site's antenna, in meters above the sea.
pub fn Site.antenna_height(self) -> F64 {
  mast = if @is_hub() { 30.0 } else { 10.0 }
  terrain.height(@place) + mast
}
