// Tells a knotted loop from one that could be shaken out into a ring.
import vectors
import ./geometry { Point }
import ./side { Side }

// `corners` go once around a loop that doesn't touch itself.
//
// A loop's determinant stays the same however the loop is bent, and a plain ring's is 1. So any
// other answer means a knot. A few knots have 1 too, but the simplest needs ten crossings.
pub fn is_knotted(corners: [Point]) -> Bool { determinant(corners) != 1.0 }

// One of the two times that the loop goes through a crossing. `along` counts sides from the start.
data Passage { along: F64, crossing: Size, is_over: Bool }

// The loop's picture is broken into strands wherever it goes under itself. The matrix has a row for
// each crossing, with 2 for the strand on top and -1 for each strand that ends there.
fn determinant(corners: [Point]) -> F64 {
  passages = passages_of(corners)
  count = passages.size / 2
  if count == 0 { return 1.0 }

  var matrix = List.filled(count, List.filled(count, 0.0)), strand = 0
  for passage in passages {
    edit row = matrix[passage.crossing]
    if passage.is_over {
      row[strand] += 2.0
    } else {
      row[strand] -= 1.0
      strand = (strand + 1) % count
      row[strand] -= 1.0
    }
  }

  corner_determinant(matrix, count - 1).round()
}

// The size of the determinant of the first `size` rows and columns, by Gaussian elimination.
fn corner_determinant(take matrix: List<List<F64>>, size: Size) -> F64 {
  var rows = matrix, product = 1.0
  for column in 0..size {
    for row in column + 1..size {
      if rows[row][column].abs() > rows[column][column].abs() { rows.swap(row, column) }
    }

    pivot = rows[column][column]
    if pivot == 0.0 { return 0.0 }
    product *= pivot.abs()
    for row in column + 1..size {
      share = rows[row][column] / pivot
      for i in column..size { rows[row][i] -= share * rows[column][i] }
    }
  }

  product
}

fn passages_of(corners: [Point]) -> List<Passage> {
  seen = corners.map(seen_askew)
  var passages = List<Passage>()
  for later in 2..seen.size {
    for earlier in 0..later - 1 {
      if earlier == 0 and later == seen.size - 1 { continue }
      (a, b) = (Side.of(seen, earlier), Side.of(seen, later))
      (on_a, on_b) = a.crossing(b) else continue
      is_over = a.height(on_a) > b.height(on_b)
      crossing = passages.size / 2
      passages.push(Passage { along: F64(earlier) + on_a, crossing, is_over })
      passages.push(Passage { along: F64(later) + on_b, crossing, is_over: not is_over })
    }
  }

  passages.sorted_by(passage => passage.along.ordered_bits())
}

// Loaves are full of right angles, so the picture is taken from an odd direction, from which no
// corner falls just behind another side.
fn seen_askew(corner: Point) -> Point {
  vectors.vec3(corner.x + 0.318_274_9 * corner.z, corner.y + 0.577_903_1 * corner.z, corner.z)
}
