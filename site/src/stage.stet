// The canvas that shows the sculpture, and what a hand can do on it.
import browser
import icons { Icon }
import extra/gestures
import ./scene
import ./workshop

const degrees_per_pixel = 0.4

var pointers = gestures.Pointers.new()

fn move(event: PointerEvent) {
  motion = @pointers.move(event) else return
  scene.orbit(-motion.dx * degrees_per_pixel, motion.dy * degrees_per_pixel)
  scene.zoom(motion.scale)
}

pub view Stage() {
  <section class="stage dark">
    <canvas
      role="img"
      aria-label="The loaf, in {(workshop.loaf.cuts.size + 1).with_noun("piece", "pieces")}"
      on.mount={await scene.show_on(element)}
      on.pointerdown={if event.button == 0 { @pointers.press(event) }}
      on.pointermove={move(event)}
      on.pointerup={@pointers.lift(event)}
      on.pointercancel={@pointers.cancel(event)}
      on.wheel.prevent={scene.zoom(gestures.wheel(event, always_zooms: true).scale)}
    ></canvas>
    <div class="view-buttons">
      <button
        class="ghost small icon"
        aria-label="Look from the left"
        on.click={scene.orbit(-30.0, 0.0)}
      >
        <Icon name={icons.rotate_cw}/>
      </button>
      <button
        class="ghost small icon"
        aria-label="Look from the right"
        on.click={scene.orbit(30.0, 0.0)}
      >
        <Icon name={icons.rotate_ccw}/>
      </button>
      <button class="ghost small icon" aria-label="Reset the view" on.click={scene.reset_view()}>
        <Icon name={icons.scan}/>
      </button>
    </div>
  </section>
}
