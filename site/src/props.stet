// The things that bread is built around. The picture is centered on the origin and faces z, and the
// bottle stands on the origin.
import math { tau }
import ./geometry { Point, point }
import ./solid { Solid }

pub type Prop = picture | bottle

// The bottle stands on a solid table, which has no edge.
pub fn has_table(prop: Prop?) -> Bool { prop == Prop.bottle }

pub const table_height = 0.0

pub const picture_width = 24.0
pub const picture_height = 14.0
pub const picture_depth = 0.6

// The bottle's outline, from its base to its mouth.
pub data Girth { height: F64, radius: F64 }

pub const bottle_radius = 3.8
pub const bottle_height = 34.0

pub const bottle_outline = [
  Girth { height: 0.0, radius: bottle_radius },
  Girth { height: 19.0, radius: bottle_radius },
  Girth { height: 20.5, radius: 3.65 },
  Girth { height: 22.0, radius: 3.2 },
  Girth { height: 23.5, radius: 2.4 },
  Girth { height: 25.0, radius: 1.7 },
  Girth { height: 26.5, radius: 1.45 },
  Girth { height: bottle_height, radius: 1.35 },
]

// A bottle isn't convex, so it's a stack of solids.
pub fn Prop.solids(self) -> List<Solid> {
  match self {
    :picture => [Solid(picture_face(-picture_depth / 2.0) + picture_face(picture_depth / 2.0))]
    :bottle => List.filled_by(bottle_outline.size - 1, i => {
      Solid(bottle_outline[i].circle() + bottle_outline[i + 1].circle())
    })
  }
}

// Flat faces that hide as much as the prop does, from any side.
pub fn Prop.faces(self) -> List<List<Point>> {
  rims: List<List<Point>> = match self {
    :picture => [picture_face(-picture_depth / 2.0), picture_face(picture_depth / 2.0)]
    :bottle => bottle_outline.map(girth => girth.circle())
  }

  var faces = rims
  for i in 1..rims.size {
    for corner in 0..rims[i].size {
      next = (corner + 1) % rims[i].size
      faces.push([rims[i - 1][corner], rims[i - 1][next], rims[i][next], rims[i][corner]])
    }
  }

  faces
}

// The picture's four corners at this depth, counterclockwise from the bottom left.
pub fn picture_face(z: F64) -> List<Point> {
  (x, y) = (picture_width / 2.0, picture_height / 2.0)
  [point(-x, -y, z), point(x, -y, z), point(x, y, z), point(-x, y, z)]
}

pub fn Girth.circle(self) -> List<Point> {
  List.filled_by(24, i => {
    angle = tau * F64(i) / 24.0
    point(@radius * angle.cos(), @height, @radius * angle.sin())
  })
}
