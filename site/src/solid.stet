// Convex solids, and whether two of them run into each other.
import vectors
import extra/space
import extra/space/shapes
import ./geometry { Point }

// Solids that are apart are nearly always shown to be so within ten rounds.
const most_rounds = 40

// The smallest convex solid that holds all of its corners.
pub type Solid { corners: List<Point>, bounds: space.Bounds<F64> }
  claim not @corners.is_empty()

pub fn Solid.new(take corners: List<Point>) -> Solid {
  require not corners.is_empty()

  Solid { bounds: space.Bounds.from_points(corners), corners }
}

fn Solid.farthest(self, direction: Point) -> Point {
  @corners.max_by(corner => corner.dot(direction)) else panic("a solid has corners")
}

// This is the method of Gilbert, Johnson and Keerthi. Subtracting every point of one solid from
// every point of the other makes a third, which holds the origin just when the two overlap. A
// triangle inside that third solid creeps toward the origin, looking for a direction in which all
// of it lies to one side. Two solids count as apart only once such a direction has been found.
pub fn Solid.overlaps(self, other: Solid) -> Bool {
  if not @bounds.intersects(other.bounds) { return false }

  first = @corners[0] - other.corners[0]
  var triangle = Triangle.of(first, first, first)
  for _ in 0..most_rounds {
    away = triangle.nearest
    next = @farthest(-away) - other.farthest(away)
    if next.dot(away) > 0.0 { return false }
    triangle = triangle.stepped_to(next)
  }

  true
}

// `nearest` is the triangle's nearest point to the origin.
type Triangle { a: Point, b: Point, c: Point, nearest: Point }

fn Triangle.of(a: Point, b: Point, c: Point) -> Triangle {
  Triangle { a, b, c, nearest: shapes.closest_point_on_triangle(vectors.Vec3.zero(), a, b, c) }
}

// Gives up whichever corner leaves the triangle nearest to the origin.
fn Triangle.stepped_to(self, next: Point) -> Triangle {
  choices = [Triangle.of(next, @b, @c), Triangle.of(@a, next, @c), Triangle.of(@a, @b, next)]
  choices.min_by(choice => choice.nearest.length_squared()) else panic("there are three choices")
}
