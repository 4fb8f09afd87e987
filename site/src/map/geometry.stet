// Where things are on the map. It's a sketch, so its lengths are only roughly to scale.
import ../rules/places { SamplePlace }
import ../rules/roads { Road }

pub const width = 850.0
pub const height = 470.0

// A road ends this far short of a place, or else the place's marker would hide its last mile.
const under_marker = 14.0

pub data Point { x: F64, y: F64 }

fn point(x: F64, y: F64) -> Point { Point { x, y } }

pub table position(place: SamplePlace) -> Point {
  :home       => point(75.0, 345.0)
  :office     => point(405.0, 345.0)
  :depot      => point(575.0, 245.0)
  :pumps      => point(365.0, 72.0)
  :foods      => point(765.0, 90.0)
  :waterworks => point(775.0, 345.0)
  :hospital   => point(565.0, 80.0)
  :school     => point(255.0, 245.0)
  :market     => point(120.0, 195.0)
  :gym        => point(235.0, 415.0)
  :cafe       => point(600.0, 405.0)
  :gran       => point(75.0, 70.0)
  :own(_)     => never
}

fn between(from: Point, to: Point, share: F64) -> Point {
  point(from.x + (to.x - from.x) * share, from.y + (to.y - from.y) * share)
}

fn Point.text(self) -> Text { "{@x.to_fixed(1)} {@y.to_fixed(1)}" }

// A quadratic Bézier curve. A share of the way along it goes from 0 to 1.
pub data Curve { from: Point, control: Point, to: Point }

// The road's line, moved `offset` to the left of someone who's driving along it.
pub fn curve_of(road: Road, offset: F64 = 0.0) -> Curve {
  (from, to) = (position(road.from), position(road.to))
  (across, down) = (to.x - from.x, to.y - from.y)
  length = (across * across + down * down).sqrt()
  left = point(down / length, -across / length)

  // Every road bows toward the top of the map, so it's the same line in both directions.
  bow = if across > 0.0 { 0.07 * length } else { -0.07 * length }
  bend = moved(between(from, to, 0.5), left, bow)
  hidden = under_marker / (length / 2.0)
  Curve {
    from: moved(between(from, bend, hidden), left, offset),
    control: moved(bend, left, offset),
    to: moved(between(to, bend, hidden), left, offset),
  }
}

fn moved(from: Point, direction: Point, distance: F64) -> Point {
  point(from.x + direction.x * distance, from.y + direction.y * distance)
}

// This is a point on the curve when the two shares are equal. Otherwise it's the control point of
// the part between them.
fn Curve.blend(self, first: F64, second: F64) -> Point {
  between(between(@from, @control, first), between(@control, @to, first), second)
}

pub fn Curve.at(self, share: F64) -> Point { @blend(share, share) }

// The direction of travel, in degrees clockwise from east.
pub fn Curve.heading(self, share: F64) -> F64 {
  (behind, ahead) = (@blend(share, 0.0), @blend(share, 1.0))
  (ahead.y - behind.y).atan2(ahead.x - behind.x).to_degrees()
}

// An SVG path for a part of the curve.
pub fn Curve.path(self, start: F64 = 0.0, end: F64 = 1.0) -> Text {
  "M{@at(start).text()}Q{@blend(start, end).text()} {@at(end).text()}"
}

test "a road is the same line in both directions" {
  for road in roads.roads {
    expect curve_of(road).at(0.25).text() == curve_of(road.reversed()).at(0.75).text()
  }
}

test "driving east, the left is toward the top" {
  road = Road { from: :home, to: :office }
  expect (curve_of(road).from.y - curve_of(road, offset: 5.0).from.y).round() == 5.0
  expect curve_of(road).heading(0.5).round() == 0.0
}
