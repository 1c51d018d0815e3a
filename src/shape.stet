// The shape that a plate takes when nothing loads it, seen from the end of the rolls.
import math { tau }
import ./units { curvature_scale, Curvature, Radius }

pub data Point { x: F64, y: F64 }

// Returns where each point of the plate is. The leading end is at the origin, and the plate sets
// off along x and curls toward y.
pub fn outline(curves: [Curvature]) -> List<Point> {
  claim result.size == curves.size

  var points = List<Point>(), here = Point { x: 0.0, y: 0.0 }, turned = 0
  for curve in curves {
    points.push(here)
    turned += curve
    heading = F64(turned) / F64(curvature_scale)
    here = Point { x: here.x + heading.cos(), y: here.y + heading.sin() }
  }

  points
}

pub data Flats { lead: Int, tail: Int }

// The distance from each end to the nearest curved point. A flat plate's are both its length.
pub fn flats(curves: [Curvature]) -> Flats {
  length = curves.size - 1
  Flats {
    lead: curves.find_where(curve => curve > 0) else length,
    tail: length - (curves.find_last_where(curve => curve > 0) else 0),
  }
}

// How many degrees less the plate turns through than its length would at `radius`. On a closed
// can, that's the ridge at the weld.
pub fn peak(curves: [Curvature], radius: Radius) -> F64 {
  wanted = F64(curves.size - 1) / F64(radius)
  turned = curves.sum(curve => F64(curve)) / F64(curvature_scale)
  (wanted - turned).to_degrees()
}

// The straight distance between the ends, which is negative once they have passed each other. A
// spiral's ends pass without crossing, and long flats can cross without wrapping the centroid.
pub fn gap(points: [Point]) -> F64 {
  require not points.is_empty()

  across = points[points.size - 1].minus(points[0])
  distance = across.x.hypot(across.y)
  if wrap_angle(points) > tau or crosses_itself(points) { -distance } else { distance }
}

// How far the plate wraps around its own centroid. Its total turn wouldn't do, since flat ends
// cross before the plate has turned a full circle.
fn wrap_angle(points: [Point]) -> F64 {
  count = F64(points.size)
  center = Point { x: points.sum(p => p.x) / count, y: points.sum(p => p.y) / count }
  var angle = 0.0
  for index in 1..points.size {
    from = points[index - 1].minus(center)
    to = points[index].minus(center)
    angle += from.cross(to).atan2(from.x * to.x + from.y * to.y)
  }

  angle
}

const chord_length = 50  // Even the tightest curve strays less than 1 mm from such a chord.

type Chord { from: Point, to: Point }

fn crosses_itself(points: [Point]) -> Bool {
  var chords = List<Chord>()
  for start in 0..points.size - 1 by chord_length {
    chord = Chord { from: points[start], to: points[min(start + chord_length, points.size - 1)] }
    if chords.any(earlier => earlier.crosses(chord)) { return true }
    chords.push(chord)
  }

  false
}

// Chords that only share an end don't cross. Distant ones are ruled out first, since along a flat
// only rounding would decide which side of each other they're on.
fn Chord.crosses(self, other: Chord) -> Bool {
  apart = @middle().minus(other.middle())
  is_near = apart.x * apart.x + apart.y * apart.y <= F64(chord_length * chord_length)
  is_near and @separates(other) and other.separates(self)
}

fn Chord.middle(self) -> Point {
  Point { x: (@from.x + @to.x) / 2.0, y: (@from.y + @to.y) / 2.0 }
}

// Whether this chord's line has an end of `other` on each side.
fn Chord.separates(self, other: Chord) -> Bool {
  along = @to.minus(@from)
  along.cross(other.from.minus(@from)) * along.cross(other.to.minus(@from)) < 0.0
}

fn Point.cross(self, other: Point) -> F64 { @x * other.y - @y * other.x }

fn Point.minus(self, other: Point) -> Point { Point { x: @x - other.x, y: @y - other.y } }
