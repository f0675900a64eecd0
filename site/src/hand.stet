// What a pointer does on the stage. A tap on the bread cuts it, a drag on the bread twists it, and
// a drag anywhere else turns the view.
import vectors
import extra/gestures
import ./aim { Target }
import ./camera { Spot }
import ./chalk
import ./scene
import ./workshop

const degrees_per_pixel = 0.4

// A press could still be a tap until it moves.
type Grip = pressing(Target) | twisting(pointer: Int) | looking

var pointers = gestures.Pointers.new()
var grip = Grip.looking

// What a mouse is over, for its cursor.
pub var hovered = Target.nothing

fn spot_of(event: PointerEvent) -> Spot { vectors.vec2(event.x, event.y) }

pub fn press(event: PointerEvent) {
  if event.button != 0 { return }
  @pointers.press(event)

  // A second finger makes it a pinch, and takes back what the first one twisted.
  if @grip is :twisting(first) { workshop.take_back(first) }
  @grip = if @pointers.count() == 1 { :pressing(scene.target_at(spot_of(event))) } else { :looking }
}

pub fn move(event: PointerEvent) {
  if @pointers.count() == 0 { @hovered = scene.target_at(spot_of(event)) }
  motion = @pointers.move(event) else return
  if @grip is :pressing(target) { take_hold(event.id, target) }
  if @grip is :twisting(pointer) {
    twist_toward(pointer, spot_of(event))
  } else {
    scene.orbit(-motion.dx * degrees_per_pixel, motion.dy * degrees_per_pixel)
    scene.zoom(motion.scale)
  }
}

fn take_hold(pointer: Int, target: Target) {
  @grip = :looking
  joint = target.joint_to_twist() else return
  workshop.begin_drag(pointer, joint)
  @grip = :twisting(pointer)
}

fn twist_toward(pointer: Int, spot: Spot) {
  joint = workshop.bench.selected else return
  twist = aim.notch_toward(workshop.shape, scene.lens, joint, spot)
  workshop.drag(pointer, it => it.set_twist(twist))
}

pub fn lift(event: PointerEvent) {
  was_tap = @pointers.lift(event)
  match replace(edit @grip, :looking) {
    :pressing(target) if was_tap => tap(target)
    :twisting(pointer) => workshop.let_go(pointer)
    else => {}
  }
}

fn tap(target: Target) {
  match target {
    :notch(_, twist) => workshop.change(it => it.set_twist(twist))
    :joint(joint) => workshop.select(joint)
    :bread(_, along) => cut_near(along)
    :nothing => workshop.select(none)
  }
}

// The stage has no ruler, so a tap beside a corner of the chalk line is taken to mean that corner.
fn cut_near(along: Int) {
  if chalk.is_showing and workshop.bench.chalk_mark_near(along) is some(mark) {
    workshop.cut(mark.at, mark.slant)
  } else {
    workshop.cut(along)
  }
}

pub fn roll(event: PointerEvent) { scene.zoom(gestures.wheel(event, always_zooms: true).scale) }

pub fn cancel(event: PointerEvent) {
  @pointers.cancel(event)
  if replace(edit @grip, :looking) is :twisting(pointer) { workshop.take_back(pointer) }
}
