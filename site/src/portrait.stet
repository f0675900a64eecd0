// A still picture of a sculpture.
import browser
import vectors
import ./brush { Brush }
import ./camera { Camera, Viewpoint }
import ./challenge { Challenge }
import ./crust
import ./loaf { Loaf }
import ./paint { Sculpture }
import ./ribbon
import ./shape { Shape }

// The side from which each challenge is first seen.
pub table best_side(challenge: Challenge) -> Viewpoint {
  :frame  => Viewpoint { turn: -6.0, tilt: 24.0 }
  :spiral => Viewpoint { turn: -24.0, tilt: 20.0 }
  :knot   => Viewpoint { turn: 0.0, tilt: 12.0 }
  :free   => Viewpoint { turn: -30.0, tilt: 48.0 }
}

// It's painted once, so give it a `key` if its loaf can change.
pub view Portrait(challenge: Challenge, loaf: Loaf, width: F64, height: F64) {
  fn draw(canvas: HTMLCanvasElement) {
    size = vectors.vec2(width, height)
    pen = brush.fresh_pen(canvas, size) else return
    shape = Shape(loaf, challenge.start())
    side = best_side(challenge)
    lens = Camera(side, camera.fit(paint.extent(shape, challenge.prop), side, size), size)
    sliced = crust.slice(crust.bake(loaf.length), loaf)
    patches = if shape.ends().are_closed() { ribbon.tied_on(sliced) } else { sliced }
    paint.sculpture(Brush { pen, camera: lens }, Sculpture { shape, patches, prop: challenge.prop })
  }

  <canvas class="portrait" aria-hidden="true" on.mount={draw(element)}></canvas>
}
