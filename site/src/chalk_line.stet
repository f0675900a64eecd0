// Where the chalk line crosses itself on the canvas, and which strand is nearer. Places on the line
// are in pixels from its start, so that a break can carry on around a corner.
import ./camera { Camera }
import ./geometry { Point, point }
import ./side { Side }

// A strand breaks off this many pixels clear of a nearer one. Strands that cross at a slant take
// longer to get clear, up to the longest reach.
const clear_pixels = 10.0
const longest_reach = 22.0

data Crossing { near: F64, far: F64, reach: F64 }

pub type ChalkLine {
  pub readonly corners: List<Point>,
  places: List<F64>,
  crossings: List<Crossing>,
}

pub fn ChalkLine.new(corners: [Point], camera: Camera) -> ChalkLine {
  seen = corners.map(at => point(camera.spot(at).x, camera.spot(at).y, camera.nearness(at)))
  sides = List.filled_by(seen.size - 1, i => Side.of(seen, i))
  lengths = sides.map(one => one.span.xy().length())
  places = List.filled_by(seen.size, i => lengths[..i].sum())
  var crossings = List<Crossing>()
  for later in 2..sides.size {
    for earlier in 0..later - 1 {
      (a, b) = (sides[earlier], sides[later])
      (on_a, on_b) = a.crossing(b) else continue
      (first, second) =
        (places[earlier] + on_a * lengths[earlier], places[later] + on_b * lengths[later])
      (near, far) = if a.height(on_a) > b.height(on_b) { (first, second) } else { (second, first) }
      sine = a.span.xy().cross(b.span.xy()).abs() / (lengths[earlier] * lengths[later])
      crossings.push(Crossing { near, far, reach: min(clear_pixels / sine, longest_reach) })
    }
  }

  crossings.sort_with((a, b) => a.far - a.reach < b.far - b.reach)
  ChalkLine { corners, places, crossings }
}

// The stretches between two corners that don't pass behind another strand.
pub fn ChalkLine.unbroken(self, first: Size, last: Size) -> List<List<Point>> {
  var stretches = List<List<Point>>(), from = @places[first]
  for crossing in @crossings {
    to = min(crossing.far - crossing.reach, @places[last])
    if from < to { stretches.push(@stretch(from, to)) }
    from = max(from, crossing.far + crossing.reach)
  }

  if from < @places[last] { stretches.push(@stretch(from, @places[last])) }
  stretches
}

// The stretches that pass in front of another strand.
pub fn ChalkLine.bridges(self) -> List<List<Point>> {
  @crossings.map(crossing => {
    // A bridge stops short of a break in its own strand.
    var from = crossing.near - crossing.reach, to = crossing.near + crossing.reach
    for other in @crossings {
      if other.far < crossing.near {
        from = max(from, min(other.far + other.reach, crossing.near))
      } else {
        to = min(to, max(other.far - other.reach, crossing.near))
      }
    }

    @stretch(from, to)
  })
}

pub fn ChalkLine.hides(self, corner: Size) -> Bool {
  @crossings.any(crossing => (@places[corner] - crossing.far).abs() < crossing.reach)
}

fn ChalkLine.stretch(self, from: F64, to: F64) -> List<Point> {
  var points = List<Point>()
  for i in 1..@corners.size {
    (start, end) = (@places[i - 1], @places[i])
    if end <= from or to <= start or start == end { continue }
    if points.is_empty() {
      points.push(@corners[i - 1].mix(@corners[i], max(from - start, 0.0) / (end - start)))
    }

    points.push(@corners[i - 1].mix(@corners[i], (min(to, end) - start) / (end - start)))
  }

  points
}
