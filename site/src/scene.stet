// What the stage shows: the workshop's loaf, or the way to close it that's on offer, as that and
// the camera catch up with each change.
import browser
import vectors
import ./aim { Target }
import ./brush { Brush }
import ./camera { Camera, Framing, Halo, Spot, best_side }
import ./chalk
import ./closing
import ./crust
import ./layout { OnStage }
import ./marks
import ./paint
import ./sculpture { Sculpture, Slices }
import ./shape { Shape }
import ./swing { Swing }
import ./workshop

// A swing covers about two thirds of what's left in this many milliseconds.
const twist_ms = 70.0
const camera_ms = 150.0

// How much of the tail a close-up has to show.
const close_up_tail_cm = 20

var size = vectors.vec2(800.0, 500.0)
var viewpoint = best_side(workshop.challenge)
var swing = Swing.at_rest(workshop.loaf)

// This is none until the first frame of a challenge, which doesn't glide in from the last.
var framing: Framing? = none

// Counts the changes that call for painting.
var changes = 0

live staged = closing.shown?.after else workshop.loaf
live baked = crust.bake(workshop.challenge.length)
live slices = Slices.cut_from(@baked, @staged)

live bakers = Shape(workshop.challenge.bakers_loaf(), workshop.challenge.start())

// The knot's chalk and the spiral's would be tiny beside the whole of a long tail.
live is_close_up = chalk.is_showing and workshop.challenge is :knot | :spiral

live in_view = if @is_close_up {
  paint.extent_near_cuts(workshop.shape, workshop.challenge.prop, close_up_tail_cm)
    + @bakers.center_line()
} else {
  paint.extent(Shape(@staged, workshop.challenge.start()), workshop.challenge.prop)
    + if chalk.is_showing { @bakers.joints() } else { [] }
}

live halo: Halo? = if @is_close_up and workshop.bench.selected is some(joint) {
  layout.halo(workshop.shape, @size, joint)
} else {
  none
}

// The stage has buttons along its top and bottom, which the bread keeps clear of.
live best_framing =
  camera.fit(@in_view, @viewpoint, vectors.vec2(@size.x, max(@size.y - 56.0, 1.0)), @halo)

pub live lens = Camera(@viewpoint, @framing else @best_framing, @size)

// Between a change and the next frame, the swing still has the loaf as it was.
live drawn = @swing.toward(@staged, 0.0).shape(workshop.challenge.start())

task begin_challenge {
  restart on workshop.challenge

  @viewpoint = best_side(workshop.challenge)
  @swing = Swing.at_rest(workshop.loaf)
  @framing = none
}

task show_all_of_offer {
  run while closing.is_offering

  @viewpoint.zoom = min(@viewpoint.zoom, 1.0)
}

task notice_changes {
  restart on workshop.bench, @staged, workshop.is_dragging, chalk.is_showing, @viewpoint, @size

  @changes += 1
}

pub fn orbit(turn: F64, tilt: F64) { @viewpoint = @viewpoint.moved(turn, tilt) }
pub fn zoom(by: F64) { @viewpoint = @viewpoint.zoomed(by) }
pub fn reset_view() { @viewpoint = best_side(workshop.challenge) }

// Keeps the canvas painted, and rests while nothing is moving.
pub fn show_on(canvas: HTMLCanvasElement) {
  measure(canvas)
  ResizeObserver(_ => measure(canvas)).observe(canvas)
  loop {
    var last_frame = await Window.next_frame()
    var elapsed_ms = 16.0
    loop {
      advance(elapsed_ms)
      draw(canvas)
      if is_still() { break }
      now = await Window.next_frame()
      elapsed_ms = now - last_frame
      last_frame = now
    }

    painted = @changes
    await until @changes != painted
  }
}

// The stage grows downward when an offer goes, as it may in the middle of a drag. The picture stays
// where it was, so that the bread doesn't jump.
fn measure(canvas: HTMLCanvasElement) {
  measured = vectors.vec2(F64(max(canvas.client_width, 1)), F64(max(canvas.client_height, 1)))
  if @framing is some(was) {
    lower = @lens.up * ((@size.y - measured.y) / 2.0 / was.scale)
    @framing = Framing { ..was, focus: was.focus + lower }
  }

  @size = measured
}

// The camera holds still during a drag, so that the bread stays under the hand.
fn advance(elapsed_ms: F64) {
  @swing = @swing.toward(@staged, share(elapsed_ms, twist_ms))
  if workshop.is_dragging { return }
  next = @lens.framing.toward(@best_framing, share(elapsed_ms, camera_ms))
  @framing = if next.is_near(@best_framing) { @best_framing } else { next }
}

fn share(elapsed_ms: F64, swing_ms: F64) -> F64 {
  if Window.matches_media("(prefers-reduced-motion: reduce)") { return 1.0 }
  1.0 - (-elapsed_ms / swing_ms).exp()
}

fn is_still() -> Bool {
  @swing.is_at_rest() and (workshop.is_dragging or @framing == @best_framing)
}

pub fn target_at(spot: Spot) -> Target { aim.target(on_stage(), spot) }

fn on_stage() -> OnStage {
  selected = workshop.bench.selected

  // A finished piece is left bare, to be admired.
  is_bare = selected is none and workshop.report.is_finished()
  made = Sculpture {
    shape: @drawn,
    slices: @slices,
    prop: workshop.challenge.prop,
    has_ribbon: workshop.report.ends.are_closed() and @swing.is_at_rest(),
    collisions: if closing.is_offering { [] } else { workshop.report.collisions },
    sheer_from: if closing.is_offering { workshop.loaf.cuts.size } else { none },
  }

  OnStage {
    made,
    camera: @lens,
    selected,
    numbered: if is_bare { 0 } else { workshop.loaf.cuts.size },
  }
}

fn draw(canvas: HTMLCanvasElement) {
  pen = brush.fresh_pen(canvas, @size) else return
  stage = on_stage()
  painter = Brush { pen, camera: @lens }
  paint.sculpture(painter, stage.made)
  if chalk.is_showing {
    marks.chalk(painter, @bakers, workshop.bench.cuts_as_bakers())
  }

  if stage.selected is some(joint) { marks.ring(painter, stage, joint) }
  marks.numbers(painter, stage)
}
