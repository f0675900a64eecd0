import random
import vectors { vec2 }
import ./camera { Framing, Viewpoint }
import ./geometry { point }
import ./helpers { bench_of, shape_of, tied_knot }
import ./paint
import ./props { Prop }
import ./sculpture { Sculpture, Slices }

// From straight above, with the heel at the top left corner and ten pixels to a centimeter.
fn overhead() -> Camera {
  framing = Framing { focus: point(0.0, 0.0, 0.0), scale: 10.0 }
  Camera(Viewpoint { turn: 0.0, tilt: 90.0 }, framing, vec2(0.0, 0.0))
}

// An unfinished piece, with every cut numbered.
fn aimed_at(shape: Shape, camera: Camera, selected: Size?, spot: Spot) -> Target {
  slices = Slices.of(shape.loaf)
  made = Sculpture { shape, slices, prop: none }
  target(OnStage { made, camera, selected, numbered: shape.loaf.cuts.size }, spot)
}

test "a pointer finds the place on the loaf, even around a corner" {
  bent = shape_of(100, [(40, 45, 6)])
  expect aimed_at(bent, overhead(), none, vec2(122.0, 20.0)) == :bread(0, 12)
  expect aimed_at(bent, overhead(), none, vec2(390.0, 250.0)) == :bread(1, 65)
  expect aimed_at(bent, overhead(), none, vec2(403.0, 4.0)) == :joint(0)
  expect aimed_at(bent, overhead(), none, vec2(122.0, 30.0)) == :nothing
}

// The ring is seen edge on, and notch 1 is drawn over the middle of notch 0.
test "only the selected joint has notches to point at" {
  bent = shape_of(100, [(40, 45, 6)])
  expect aimed_at(bent, overhead(), 0, vec2(462.0, -2.0)) == :notch(0, 0)
  expect aimed_at(bent, overhead(), 0, vec2(460.0, 0.0)) == :notch(0, 1)
  expect aimed_at(bent, overhead(), none, vec2(460.0, 0.0)) == :nothing
}

test "of two pieces that cross, the pointer finds the one on top" {
  // Piece 3 comes back over the first at x = 20 cm, tilted up or down by its twist.
  over = shape_of(100, [(30, 45, 6), (40, -45, 6), (50, 45, 5)])
  under = shape_of(100, [(30, 45, 6), (40, -45, 6), (50, 45, 7)])
  expect aimed_at(over, overhead(), none, vec2(200.0, 0.0)) is :bread(3, _)
  expect aimed_at(under, overhead(), none, vec2(200.0, 0.0)) is :bread(0, _)
}

test "dragging to a notch's dot chooses that notch" (notch: Notches) {
  bent = shape_of(100, [(40, 45, 6), (60, -30, 2)])
  camera = Camera(Viewpoint { turn: 25.0, tilt: 35.0 }, overhead().framing, vec2(0.0, 0.0))
  expect notch_toward(bent, camera, 1, camera.spot(ring(bent, camera, 1)[notch])) == notch
}

expect notch_toward(shape_of(100, [(40, 45, 0)]), overhead(), 0, vec2(400.0, 500.0)) == 6

// The slow model walks away from the viewer, a millimeter at a time, until it's inside something.
type Met = piece(index: Size, at: Point) | prop | air

fn first_met(made: Shape, prop: Prop?, camera: Camera, spot: Spot) -> Met {
  offset = (spot - camera.size / 2.0) / camera.framing.scale
  through = camera.framing.focus + camera.right * offset.x - camera.up * offset.y
  undos = made.poses.map(pose => pose.inverse())
  for step in -700..700 {
    at = through - camera.back * (F64(step) / 10.0)
    if is_in_prop(at, prop) { return :prop }
    for piece, undo in undos {
      if is_in_piece(undo.transform_point(at), made.loaf, piece) { return :piece(piece, at) }
    }
  }

  :air
}

// `at` is a point of the straight loaf.
fn is_in_piece(at: Point, of: loaf.Loaf, piece: Size) -> Bool {
  at.y.hypot(at.z) <= 2.5
    and at.y.hypot(at.z) < body.radius_at(at.x, F64(of.length))
    and (piece == 0 or at.x >= body.face_point(of.cuts[piece - 1], at.y, at.z).x)
    and (piece == of.cuts.size or at.x <= body.face_point(of.cuts[piece], at.y, at.z).x)
}

fn is_in_prop(at: Point, prop: Prop?) -> Bool {
  match prop {
    some(:picture) => at.x.abs() <= 12.0 and at.y.abs() <= 7.0 and at.z.abs() <= 0.3
    some(:bottle) => {
      above = props.bottle_outline.find_where(girth => girth.height > at.y) else return false
      if above == 0 { return false }
      (low, high) = (props.bottle_outline[above - 1], props.bottle_outline[above])
      share = (at.y - low.height) / (high.height - low.height)
      at.xz().length() <= low.radius + share * (high.radius - low.radius)
    }
    none => false
  }
}

fn Met.is_same_thing(self, other: Met) -> Bool {
  if self is :piece(mine, _) and other is :piece(theirs, _) {
    mine == theirs
  } else {
    self == other
  }
}

// Nothing collides in any of them. The last has steep cuts, whose faces are left partly bare.
const sculptures: List<Text> = [
  tied_knot,
  "frame_15.45.6_35.-45.6_65.45.6_85.-45.6",
  "spiral_15.-45.7_29.45.6_44.-45.7_58.45.6_73.-45.7_87.45.6_102.-45.7_116.45.6",
  "free_25.-45.9_37.45.2_48.-60.1_54.-60.8_94.45.4_128.-60.7",
]

fn drawn_camera(made: Shape, prop: Prop?, edit rng: random.Rng) -> Camera {
  side = Viewpoint {
    turn: 360.0 * rng.float(),
    tilt: 2.0 + 83.0 * rng.float(),
    zoom: 0.4 + rng.float(),
  }

  size = vec2(880.0, 550.0)
  Camera(side, camera.fit(paint.extent(made, prop), side, size), size)
}

fn bare(made: Sculpture, camera: Camera) -> OnStage {
  OnStage { made, camera, selected: none, numbered: 0 }
}

// Half of the presses are near a joint, and the rest are near any bread.
test "with no numbers drawn, a press goes to whatever is in front, from any side" {
  set_time_limit(120s)
  bench = bench_of(each(sculptures))
  (made, prop) = (Shape(bench.loaf, bench.challenge.start()), bench.challenge.prop)
  slices = Slices.of(made.loaf)
  var rng = random.new(1), judged = 0
  for round in 0..600 {
    lens = drawn_camera(made, prop, edit rng)
    piece = rng.below(made.loaf.cuts.size)
    (start, end) = (F64(made.loaf.piece_start(piece)), F64(made.loaf.piece_end(piece)))
    along = if round % 2 == 0 { end } else { start + rng.float() * (end - start) }
    spread = if round % 4 == 0 { 20.0 } else { 8.0 * lens.framing.scale }
    spot =
      lens.spot(made.center(piece, along)) + vec2(rng.float() - 0.5, rng.float() - 0.5) * spread
    met = first_met(made, prop, lens, spot)

    // At the very edge of a thing, it or its neighbor will do.
    nudges = [vec2(-2.0, -2.0), vec2(-2.0, 2.0), vec2(2.0, -2.0), vec2(2.0, 2.0)]
    if nudges.all(nudge => first_met(made, prop, lens, spot + nudge).is_same_thing(met)) {
      judged += 1
      expect is_right(
        target(bare(Sculpture { shape: made, slices, prop }, lens), spot),
        met,
        made,
        lens,
        spot,
      )
    }
  }

  expect judged > 300
}

fn is_right(found: Target, met: Met, made: Shape, lens: Camera, spot: Spot) -> Bool {
  :piece(piece, at_crust) = met else {
    line = made.center_line().map(at => lens.spot(at)).map(at => point(at.x, at.y, 0.0))
    here = point(spot.x, spot.y, 0.0)
    is_near_miss = met == :air and List.filled_by(line.size - 1, i => i).any(i => {
      (shapes.closest_point_on_segment(here, line[i], line[i + 1]) - here).length() <= 12.0
    })

    return found == :nothing or is_near_miss
  }

  // A joint is in plain sight from the crust beside it, and is hidden by crust that's far in front.
  joints = made.joints()
  is_aimed_at = List.filled_by(joints.size, joint => {
    piece - 1 <= joint <= piece and (lens.spot(joints[joint]) - spot).length() <= 12.0
  })

  depths = joints.map(at => lens.nearness(at_crust) - lens.nearness(at))
  match found {
    :joint(joint) => is_aimed_at[joint] and depths[joint] <= 10.0
    :bread(cut_piece, along) => cut_piece == piece
      and made.loaf.piece_start(piece) <= along <= made.loaf.piece_end(piece)
      and List.filled_by(joints.size, i => i).all(i => not is_aimed_at[i] or depths[i] > 3.5)
    else => false
  }
}

// Cuts 3 and 7 of the spiral are each at the far end of a piece that's seen from 24° off its axis.
test "as a finished piece is first seen, each joint can be picked but those behind other bread" {
  (text, hidden) = each((tied_knot, "3 11"), (sculptures[1], ""), (sculptures[2], "2 6"))
  bench = bench_of(text)
  (shape, prop) = (Shape(bench.loaf, bench.challenge.start()), bench.challenge.prop)
  (side, size) = (camera.best_side(bench.challenge), vec2(880.0, 500.0))
  lens = Camera(side, camera.fit(paint.extent(shape, prop), side, size), size)
  slices = Slices.of(shape.loaf)
  stage = bare(Sculpture { shape, slices, prop }, lens)
  var missed = List<Text>()
  for i, joint in shape.joints() {
    if target(stage, lens.spot(joint)) != :joint(i) { missed.push("{i + 1}") }
  }

  expect missed.join(" ") == hidden
}

test "a tail that points at the viewer hides its own joint" {
  shape = shape_of(100, [(40, 45, 6)])
  lens = Camera(Viewpoint { turn: 2.0, tilt: 2.0 }, overhead().framing, vec2(0.0, 0.0))
  slices = Slices.of(shape.loaf)
  stage = bare(Sculpture { shape, slices, prop: none }, lens)
  expect target(stage, lens.spot(shape.joints()[0])) is :bread(1, _)
}

// The notches are painted in order, and then the numbers. Nearer notches are larger.
fn top_mark(stage: OnStage, joint: Size, spot: Spot) -> Target? {
  (shape, lens) = (stage.made.shape, stage.camera)
  var top: Target? = none
  for notch, at in ring(shape, lens, joint) {
    pixels_nearer = (at - shape.joints()[joint]).dot(lens.back) * lens.framing.scale
    radius = if notch == shape.loaf.cuts[joint].twist { 8.5 } else { 5.5 + pixels_nearer / 60.0 }
    if (lens.spot(at) - spot).length() <= radius { top = :notch(joint, notch) }
  }

  for i, at in shape.joints() {
    if (lens.spot(at) - spot).length() <= 10.0 { top = :joint(i) }
  }

  top
}

test "a press goes to the number or notch that's drawn on top, and elsewhere to the bread" {
  set_time_limit(120s)
  twice_around = "free_20.45.6_40.-45.6_60.45.6_80.-45.6_100.45.6_120.-45.6_140.45.6"
  bench = bench_of(each(tied_knot, twice_around, "free_40.15.1_41.15.0_43.15.6_45.15.9"))
  shape = Shape(bench.loaf, bench.challenge.start())
  slices = Slices.of(shape.loaf)
  var rng = random.new(2)
  for _ in 0..600 {
    lens = drawn_camera(shape, none, edit rng)
    joint = Size(rng.below(shape.loaf.cuts.size))
    plain = bare(Sculpture { shape, slices, prop: none }, lens)
    stage = OnStage { ..plain, selected: joint, numbered: shape.loaf.cuts.size }
    marks = shape.joints() + ring(shape, lens, joint)
    spot =
      lens.spot(marks[rng.below(marks.size)]) + vec2(rng.float() - 0.5, rng.float() - 0.5) * 24.0
    if top_mark(stage, joint, spot) is some(top) {
      expect target(stage, spot) == top
    } else if first_met(shape, none, lens, spot) is :piece(_, _)
        and in_front(plain, spot) is some(found) {
      expect target(stage, spot) == found
    }
  }
}

test "a press on the air that only just misses a notch, or thin bread, is taken to mean it" {
  bent = shape_of(100, [(40, 45, 6)])
  expect aimed_at(bent, overhead(), 0, vec2(460.0, -11.0)) == :notch(0, 0)
  expect aimed_at(bent, overhead(), 0, vec2(460.0, -13.0)) == :nothing
  far = Camera { ..overhead(), framing: Framing { ..overhead().framing, scale: 2.0 } }
  expect aimed_at(bent, far, none, vec2(40.0, 11.0)) == :bread(0, 20)
  expect aimed_at(bent, far, none, vec2(40.0, 13.0)) == :nothing
}
