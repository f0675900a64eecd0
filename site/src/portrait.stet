// A picture of a sculpture by itself, with none of the stage's marks.
import browser
import vectors
import ./brush { Brush }
import ./camera { Camera, Spot, Viewpoint, best_side }
import ./challenge { Challenge }
import ./loaf { Loaf }
import ./paint
import ./sculpture { Sculpture, Slices }
import ./shape { Shape }

// Fits all of a sculpture and its prop on the canvas.
pub fn paint_whole(canvas: HTMLCanvasElement, size: Spot, made: Sculpture, side: Viewpoint) {
  pen = brush.fresh_pen(canvas, size) else return
  lens = Camera(side, camera.fit(paint.extent(made.shape, made.prop), side, size), size)
  paint.sculpture(Brush { pen, camera: lens }, made)
}

// It's painted once, so give it a `key` if its loaf can change.
pub view Portrait(challenge: Challenge, loaf: Loaf, width: F64, height: F64) {
  fn draw(canvas: HTMLCanvasElement) {
    made = Sculpture(Shape(loaf, challenge.start()), Slices.of(loaf), challenge.prop)
    paint_whole(canvas, vectors.vec2(width, height), made, best_side(challenge))
  }

  <canvas class="portrait" aria-hidden="true" on.mount={draw(element)}></canvas>
}
