// What the bread looks like, as flat patches of color. The whole loaf is baked once, straight, and
// its patches are then sliced along the cuts, so a score that's cut in two carries on in the next
// piece.
import math { pi, tau }
import random
import ./body { crust_point }
import ./color { Color, rgb }
import ./geometry { Point, point, x_axis }
import ./loaf { Centimeters, Cut, Loaf }
import ./shape

const sides = 24
const patch_length = 2.0
const score_spacing = 10.0

const browned = rgb(196.0, 112.0, 38.0)
const golden = rgb(233.0, 168.0, 78.0)
const pale = rgb(243.0, 203.0, 133.0)
const ear = rgb(143.0, 70.0, 22.0)
const bloom = rgb(251.0, 226.0, 168.0)
const flour = rgb(255.0, 244.0, 220.0)
const crumb = rgb(255.0, 244.0, 214.0)
const hole = rgb(228.0, 199.0, 146.0)

pub data Patch {
  corners: List<Point>,
  normal: Point,
  color: Color,
  // Patches are painted from the back, each as if it were at `anchor` but `lift` nearer. That puts
  // a marking on top of the crust that it lies on.
  anchor: Point,
  lift: F64 = 0.0,
}

pub fn Patch.new(take corners: List<Point>, normal: Point, color: Color, lift: F64) -> Patch {
  Patch { anchor: middle_of(corners), corners, normal, color, lift }
}

fn middle_of(corners: [Point]) -> Point {
  var total = point(0.0, 0.0, 0.0)
  for corner in corners { total += corner }

  total / F64(corners.size)
}

// The patches of a whole, straight loaf.
pub fn bake(length: Centimeters) -> List<Patch> {
  skin(F64(length)) + scores(F64(length)) + specks(F64(length))
}

// A patch of crust. Each corner is a distance along the loaf and an angle around it.
fn on_crust(corners: [(F64, F64)], length: F64, color: Color, lift: F64) -> Patch {
  along = corners.sum(corner => corner.0) / F64(corners.size)
  around = corners.sum(corner => corner.1) / F64(corners.size)
  slope = (body.radius_at(along + 0.02, length) - body.radius_at(along - 0.02, length)) / 0.04
  normal = point(-slope, around.cos(), around.sin()).normalize_or_zero()
  Patch(corners.map(corner => crust_point(corner.0, corner.1, length)), normal, color, lift)
}

// The oven browns the top most, and leaves the sides pale.
fn skin_color(around: F64) -> Color {
  height = around.cos()
  if height > 0.0 { golden.mix(browned, height.pow(0.8)) } else { golden.mix(pale, -height * 0.45) }
}

fn skin(length: F64) -> List<Patch> {
  count = geometry.whole((length - 2.0 * body.taper) / patch_length)
  middle = List.filled_by(count - 1, i => body.taper + F64(i + 1) * patch_length)
  stations =
    body.taper_stations + middle + body.taper_stations.reversed().map(back => length - back)
  var patches = List<Patch>()
  for i in 1..stations.size {
    for side in 0..sides {
      (from, to) = (stations[i - 1], stations[i])
      (a, b) = (tau * F64(side) / F64(sides), tau * F64(side + 1) / F64(sides))
      corners = [(from, a), (to, a), (to, b), (from, b)]
      patches.push(on_crust(corners, length, skin_color((a + b) / 2.0), 0.0))
    }
  }

  patches
}

// The slashes that open in the oven. This baker scores both sides, since any side may end up facing
// the street.
fn scores(length: F64) -> List<Patch> {
  var patches = List<Patch>()
  for i in 1..geometry.whole(length / score_spacing) {
    along = F64(i) * score_spacing
    patches.append(score(along, 0.0, length))
    patches.append(score(along, pi, length))
  }

  patches
}

// A score is an almond that lies across the loaf, in bands from its dark lip to its pale inside.
fn score(along: F64, around: F64, length: F64) -> List<Patch> {
  bands = [(-1.25, -0.8, ear), (-0.8, 0.35, bloom), (0.35, 1.0, pale)]
  var patches = List<Patch>()
  for step in 0..12 {
    (from, to) = (F64(step) / 6.0 - 1.0, F64(step + 1) / 6.0 - 1.0)
    for (near, far, color) in bands {
      corners = [(from, near), (to, near), (to, far), (from, far)].map(((run, across)) => {
        (along + run * 5.6, around + run * 0.8 + across * 0.4 * (1.0 - run * run))
      })

      patches.push(on_crust(corners, length, color, 1.7))
    }
  }

  patches
}

// Flour and blisters.
fn specks(length: F64) -> List<Patch> {
  var luck = random.new(7), patches = List<Patch>()
  for _ in 0..geometry.whole(length * 3.0) {
    along = 1.0 + luck.float() * (length - 2.0)
    around = luck.float() * tau
    size = 0.03 + luck.float() * 0.06
    tint = if luck.float() < 0.65 { flour } else { ear }
    corners = [(-2.0, 0.0), (0.0, -0.4), (2.0, 0.0), (0.0, 0.4)].map(((run, across)) => {
      (along + run * size, around + across * size)
    })

    patches.push(on_crust(corners, length, skin_color(around).mix(tint, 0.35), 1.1))
  }

  patches
}

// The patches of each piece, still lying where they were in the straight loaf.
pub fn slice(baked: [Patch], loaf: Loaf) -> List<List<Patch>> {
  var pieces = List.filled(loaf.cuts.size + 1, List<Patch>())
  for patch in baked {
    var rest: Patch? = patch
    for piece, cut in loaf.cuts {
      part = rest else break

      // No patch and no slant is long enough to bridge this much.
      if F64(cut.at) < part.anchor.x - 8.0 { continue }
      if part.beside(cut, -1.0) is some(before) { pieces[piece].push(before) }
      rest = part.beside(cut, 1.0)
    }

    if rest is some(last) { pieces[loaf.cuts.size].push(last) }
  }

  for i, cut in loaf.cuts {
    pieces[i].append(face(cut, 1.0))
    pieces[i + 1].append(face(cut, -1.0))
    pieces[i].append(seam(cut, -1.0))
    pieces[i + 1].append(seam(cut, 1.0))
  }

  pieces
}

// The part of a patch that's after a cut if `way` is 1, or before it if `way` is -1.
fn Patch.beside(self, cut: Cut, way: F64) -> Patch? {
  normal = shape.face_normal(cut.slant) * way
  distances = @corners.map(corner => (corner - x_axis * F64(cut.at)).dot(normal))
  if distances.all(distance => distance <= 0.0) { return none }
  if distances.all(distance => distance >= 0.0) { return self }
  Patch(geometry.clipped(@corners, distances), @normal, @color, @lift)
}

// The dark edge of the crust on one side of a cut, which shows a cut that hasn't been twisted.
fn seam(cut: Cut, way: F64) -> List<Patch> {
  outline = body.face_outline(cut, body.radius)
  width = x_axis * (0.06 * way)
  List.filled_by(outline.size, i => {
    (a, b) = (outline[i], outline[(i + 1) % outline.size])
    normal = point(0.0, a.y + b.y, a.z + b.z).normalize_or_zero()
    Patch([a, b, b + width, a + width], normal, ear * 0.8, 1.2)
  })
}

// A cut face, which looks toward the tip if `way` is 1. It's painted as if it were well back, since
// its partner's crust has to cover it.
fn face(cut: Cut, way: F64) -> List<Patch> {
  normal = shape.face_normal(cut.slant) * way
  back = -body.radius / F64(cut.slant.degrees).to_radians().cos()
  rim = Patch(body.face_outline(cut, body.radius), normal, golden, back)
  var patches: List<Patch> = [
    rim,
    Patch(body.face_outline(cut, body.radius - 0.2), normal, crumb, back + 0.01),
  ]

  var luck = random.new(11)
  for _ in 0..16 {
    (out, around) = (1.9 * luck.float().sqrt(), luck.float() * tau)
    size = 0.08 + luck.float() * 0.16
    corners = List.filled_by(7, i => {
      angle = tau * F64(i) / 7.0
      body.face_point(
        cut,
        out * around.cos() + size * angle.cos(),
        out * around.sin() + size * angle.sin(),
      )
    })

    patches.push(Patch { ..rim, corners, color: hole, lift: back + 0.02 })
  }

  patches
}
