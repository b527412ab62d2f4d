// Where things go in the drawing. This is all in floats, which the rules never read.
import ../rules/point { Point }
import ../rules/tablet { Stroke, Tablet }

// The drawing has this many units to each of the tablet's, and a margin of bare clay round them.
const scale = 40.0
const margin = 60.0
pub const width = F64(tablet.width) * scale
pub const height = F64(tablet.height) * scale
pub const full_width = width + 2.0 * margin
pub const full_height = height + 2.0 * margin
pub const view_box = "{-margin} {-margin} {full_width} {full_height}"

pub data Spot { x: F64, y: F64 }
pub data Segment { from: Spot, to: Spot }

pub const seal_middle = Spot { x: width - 22.0, y: 22.0 }
pub const seal_radius = 46.0

pub fn place(point: Point) -> Spot {
  (x, y) = point.rounded()
  Spot { x: x * scale, y: y * scale }
}

// The spot that's this far from the drawing's top left corner.
pub fn from_corner(x: F64, y: F64) -> Spot { Spot { x: x - margin, y: y - margin } }

// How far across and down the whole drawing the spot is, from 0 to 1.
pub fn part_across(spot: Spot) -> (F64, F64) {
  ((spot.x + margin) / full_width, (spot.y + margin) / full_height)
}

// Which of the spots is closest to the pointer, if any is within reach.
pub fn nearest(spots: [Spot], pointer: Spot, reach: F64) -> Int? {
  var found: Int? = none, least = reach
  for at, spot in spots {
    if spot.distance(pointer) < least {
      found = at
      least = spot.distance(pointer)
    }
  }

  found
}

pub fn Spot.distance(self, other: Spot) -> F64 { (@x - other.x).hypot(@y - other.y) }

pub fn Spot.toward(self, other: Spot, part: F64) -> Spot {
  Spot { x: @x + (other.x - @x) * part, y: @y + (other.y - @y) * part }
}

pub fn Spot.coordinates(self) -> Text { "{@x.to_fixed(2)} {@y.to_fixed(2)}" }

pub fn Segment.path(self) -> Text { "M{@from.coordinates()}L{@to.coordinates()}" }

pub fn outline(corners: [Point]) -> Text {
  if corners.is_empty() { return "" }
  "M{corners.map(corner => place(corner).coordinates()).join("L")}Z"
}

pub fn between(tablet: Tablet, stroke: Stroke) -> Segment {
  Segment { from: place(tablet.marks[stroke.from]), to: place(tablet.marks[stroke.to]) }
}

// The line through the segment, from one edge of the ruled frame to another.
pub fn Segment.across(self) -> Segment {
  if @from == @to { return self }
  (across, down) = (span(@from.x, @to.x, width), span(@from.y, @to.y, height))
  Segment {
    from: @from.toward(@to, max(across.0, down.0)),
    to: @from.toward(@to, min(across.1, down.1)),
  }
}

// How many steps from `from` to `to` it is to each end of 0..limit, with the fewer first.
fn span(from: F64, to: F64, limit: F64) -> (F64, F64) {
  if from == to { return (-F64.infinity(), F64.infinity()) }
  (start, end) = (-from / (to - from), (limit - from) / (to - from))
  (min(start, end), max(start, end))
}

pub fn Segment.distance(self, spot: Spot) -> F64 {
  length = @from.distance(@to)
  if length == 0.0 { return @from.distance(spot) }
  along = (spot.x - @from.x) * (@to.x - @from.x) + (spot.y - @from.y) * (@to.y - @from.y)
  @from.toward(@to, (along / length / length).clamp(0.0, 1.0)).distance(spot)
}

fn segment(x1: F64, y1: F64, x2: F64, y2: F64) -> Segment {
  Segment { from: Spot { x: x1, y: y1 }, to: Spot { x: x2, y: y2 } }
}

expect segment(100.0, 50.0, 200.0, 100.0).across().path() == "M0.00 0.00L960.00 480.00"
expect segment(80.0, 400.0, 80.0, 200.0).across().path() == "M80.00 720.00L80.00 0.00"

test "of the marks within reach, the nearest is chosen" {
  spots = [9.0, 3.0, 6.0].map(x => Spot { x, y: 0.0 })
  expect nearest(spots, Spot { x: 0.0, y: 0.0 }, 10.0) == 1
  expect nearest(spots, Spot { x: 0.0, y: 0.0 }, 2.0) is none
}
