// A straight loaf and its cuts, seen from above, as on the cutting board and on a recipe card.
import extra/space/shapes
import ./body
import ./geometry { Point, point }
import ./loaf { Cut, Loaf }

pub const width = 1000.0
pub const height = 104.0
const edge = 24.0
const middle = 52.0

// About how far down the board has its cuts' numbers.
const numbers_row = 12.0

// The drawing's units to a centimeter.
fn scale(loaf: Loaf) -> F64 { (width - 2.0 * edge) / F64(loaf.length) }

fn x_of(loaf: Loaf, along: F64) -> F64 { edge + along * scale(loaf) }

// How far across the drawing a place on the loaf is, from 0 to 100.
pub fn percent_across(loaf: Loaf, along: Int) -> F64 { x_of(loaf, F64(along)) / width * 100.0 }

// The nearest whole centimeter to a place that's `share` of the way across the drawing.
pub fn place_at(loaf: Loaf, share: F64) -> Int {
  ((share * width - edge) / scale(loaf)).round().to_int_clamped(0, loaf.length)
}

// The nearest whole number of centimeters to `share` of the drawing's width.
pub fn length_of(loaf: Loaf, share: F64) -> Int { geometry.whole(share * width / scale(loaf)) }

// The far and near ends of a cut's line, as x and y in the drawing.
fn line_ends(loaf: Loaf, cut: Cut) -> (Point, Point) {
  ends = [-1.0, 1.0].map(side => {
    end = body.face_point(cut, 0.0, side * (body.radius + 0.3))
    point(x_of(loaf, end.x), middle + end.z * scale(loaf), 0.0)
  })

  (ends[0], ends[1])
}

// The cut whose line or number is nearest to a place that's these shares of the way across and
// down.
pub fn nearest_cut(loaf: Loaf, across: F64, down: F64) -> Size? {
  here = point(across * width, down * height, 0.0)
  distances = loaf.cuts.map(cut => {
    (far, near) = line_ends(loaf, cut)
    number = point(x_of(loaf, F64(cut.at)), numbers_row, 0.0)
    min(
      (shapes.closest_point_on_segment(here, far, near) - here).length(),
      (number - here).length(),
    )
  })

  distances.find(try distances.min())
}

fn outline(loaf: Loaf) -> Text {
  length = F64(loaf.length)
  stations = body.taper_stations + body.taper_stations.reversed().map(back => length - back)
  far = stations.map(along => (along, -body.radius_at(along, length)))
  corners = far + far.reversed().map(((along, z)) => (along, -z))
  corners.map(((along, z)) => "{x_of(loaf, along)},{middle + z * scale(loaf)}").join(" ")
}

pub view Drawing(loaf: Loaf, children: view(), ...svg) {
  <svg class="drawing" viewBox="0 0 {width} {height}" ...>
    <polygon class="crust" points={outline(loaf)}/>
    for i in 1..loaf.length / 10 {
      <g transform="translate({x_of(loaf, F64(i * 10))} {middle}) scale({scale(loaf)})">
        <path class="score" d="M-5.4 -1.6 Q0.6 -1.5 5.4 1.6 Q-0.6 1.5 -5.4 -1.6"/>
      </g>
    }
    for cut in loaf.cuts key cut.at { <CutLine loaf={loaf} cut={cut} class="cut"/> }
    <Lengths loaf={loaf}/>
    children()
  </svg>
}

pub view CutLine(loaf: Loaf, cut: Cut, ...line) {
  (far, near) = line_ends(loaf, cut)
  <line x1={far.x} y1={far.y} x2={near.x} y2={near.y} .../>
}

// Each piece's length, on a dimension line under the loaf.
view Lengths(loaf: Loaf) {
  for piece, length in loaf.piece_lengths() key piece {
    from = x_of(loaf, F64(loaf.piece_start(piece)))
    to = x_of(loaf, F64(loaf.piece_end(piece)))
    <path class="dimension" d="M{from} 81 v8 m0 -4 H{to} m0 -4 v8"/>
    if to - from > 14.0 {
      <text class="length" x={(from + to) / 2.0} y="101">"{length}"</text>
    }
  }
}
