// The pen strokes that draw the volcano, as SVG paths. They're traced from the same ground that
// blocks the radio paths.
import random
import ../rules/terrain { Flank, Hill, Place, crater }
import ./projection { Point, at_height, block_radius, on_ground, polar, stroke }

const spacing = 0.1  // Kilometers between the spots of the grid.
const grid_size = 241

// A spot is hidden if the ground to its south rises in front of it.
data Spot { place: Place, height: F64, point: Point, is_hidden: Bool, is_on_block: Bool }

fn Spot.is_seen(self) -> Bool { @is_on_block and not @is_hidden }

// The ground, sampled on a square grid. Each column runs from south to north.
pub type Relief { columns: List<List<Spot>> }

pub fn Relief.new() -> Relief {
  Relief { columns: List.filled_by(grid_size, i => walk_north(F64(i) * spacing - block_radius)) }
}

fn walk_north(east: F64) -> List<Spot> {
  var spots = List<Spot>(), horizon = projection.sheet_height
  for i in 0..grid_size {
    place = Place(east, F64(i) * spacing - block_radius)
    height = terrain.height(place)
    point = at_height(place, height)
    is_on_block = crater.distance_to(place) < block_radius - spacing
    spots.push(Spot { place, height, point, is_hidden: point.y > horizon, is_on_block })
    horizon = min(horizon, point.y)
  }

  spots
}

// Joins what `draw` gives for each cell that's in sight. It gets the cell's corners,
// counterclockwise from the southwest.
fn Relief.over_cells(self, draw: fn([Spot]) -> Text?, size: Int = 1) -> Text {
  var path = ""
  for x in 0..(grid_size - 1) / size {
    (west, east) = (@columns[x * size][..], @columns[(x + 1) * size][..])
    for y in 0..(grid_size - 1) / size {
      (south, north) = (y * size, (y + 1) * size)
      if not west[south].is_seen() { continue }
      path.add(draw([west[south], east[south], east[north], west[north]]) else continue)
    }
  }

  path
}

// A contour for every hundred meters, by marching squares.
pub fn Relief.contours(self) -> Text { @over_cells(contours_in, size: 2) }

fn contours_in(corners: [Spot]) -> Text? {
  lowest = try corners.min_by(corner => corner.height)
  var path = "", level = (lowest.height / 100.0).ceil() * 100.0
  while corners.any(corner => corner.height > level) {
    for ends in crossings(corners, level).chunks(2) { path.add(stroke(ends)) }
    level += 100.0
  }

  path
}

// Where the contour at `level` crosses the edges of a cell.
fn crossings(corners: [Spot], level: F64) -> List<Point> {
  var points = List<Point>()
  for i, from in corners {
    to = corners[(i + 1) % corners.size]
    if (from.height > level) == (to.height > level) { continue }
    share = (level - from.height) / (to.height - from.height)
    points.push(at_height(from.place.toward(to.place, share), level))
  }

  points
}

// Short strokes down the slope, which crowd where it's steep and faces away from a western sun.
pub fn Relief.hachures(self) -> Text {
  var dice = random.new(7)
  @over_cells(corners => {
    fall_east = (corners[0].height - corners[1].height) / (1000.0 * spacing)
    fall_north = (corners[0].height - corners[3].height) / (1000.0 * spacing)
    slope = fall_east.hypot(fall_north)
    shade = 1.7 * fall_east - 0.4 * fall_north + 0.6 * slope - 0.22
    if shade <= 0.0 or dice.float() > shade { return none }
    top = Place(
      corners[0].place.east + spacing * dice.float(),
      corners[0].place.north + spacing * dice.float(),
    )
    foot = Place(top.east + 0.2 * fall_east / slope, top.north + 0.2 * fall_north / slope)
    stroke([on_ground(top), on_ground(foot)])
  })
}

// Groves of conifers on the low ground.
pub fn Relief.trees(self) -> Text {
  var dice = random.new(3)
  @over_cells(corners => {
    place = corners[0].place.toward(corners[2].place, dice.float())
    grove = (place.east * 0.9).sin() * (place.north * 0.8 + 1.0).sin()
    is_on_block = crater.distance_to(place) < block_radius
    if corners[0].height > 640.0 or dice.float() > grove or not is_on_block { return none }
    "M{on_ground(place).pair()}v-2h-2.6l2.6-8 2.6 8h-2.6"
  }, size: 4)
}

pub fn Relief.ice(self) -> Text {
  @hatch(spot => {
    chill = max(0.0, 1.0 - spot.place.distance_to(Hill.rime.peak) / 5.5)
    spot.height > 2550.0 - 1600.0 * chill + 110.0 * (spot.place.east * 7.0).sin()
  })
}

pub fn Relief.flank(self, flank: Flank) -> Text {
  @hatch(spot => terrain.flank_at(spot.place) == flank and crater.distance_to(spot.place) > 0.8)
}

// Upright lines over the ground that's in sight and inside an area.
fn Relief.hatch(self, is_inside: fn(Spot) -> Bool) -> Text {
  var path = "", is_drawing = false
  for spots in @columns {
    for spot in spots {
      should_draw = spot.is_seen() and is_inside(spot)
      if should_draw and not is_drawing { path.add("M{spot.point.pair()}") }
      if is_drawing and not should_draw { path.add("V{spot.point.y.round_to(1)}") }
      is_drawing = should_draw
    }
  }

  path
}

// The crests behind which the ground drops out of sight.
pub fn Relief.skylines(self) -> Text {
  var path = "", previous = List<Point>()
  for spots in @columns {
    var crests = List<Point>()
    for i in 1..spots.size {
      if spots[i].is_hidden and spots[i - 1].is_seen() { crests.push(spots[i - 1].point) }
    }

    for crest in crests {
      neighbor = previous.first_where(point => point.distance_to(crest) < 11.0) else continue
      path.add(stroke([neighbor, crest]))
    }

    previous = crests
  }

  path
}

// The lines between the flanks. Those in the north start where they come out from behind the
// summit.
pub fn flank_borders() -> Text {
  borders = Flank.all.map(flank => {
    start = if flank is :north | :northwest { 3.6 } else { 0.8 }
    radii = List.filled_by(41, i => start + (block_radius - start) * F64(i) / 40.0)
    stroke(radii.map(radius => on_ground(polar(flank.bearing() + 30.0, radius))))
  })

  borders.join("")
}

pub fn block_top() -> Text { stroke(rim(0, 360).map(on_ground)) + "Z" }

pub fn block_side() -> Text {
  front = rim(90, 270)
  stroke(front.map(on_ground) + front.reversed().map(place => at_height(place, -500.0))) + "Z"
}

fn rim(from: Int, to: Int) -> List<Place> {
  List.filled_by(to - from + 1, step => polar(F64(from + step), block_radius))
}
