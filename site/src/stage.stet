// The canvas that shows the sculpture.
import browser
import icons { Icon }
import ./hand
import ./hints { Hints }
import ./ideas { Ideas }
import ./scene
import ./shop_window { Applause }
import ./workshop

pub view Stage() {
  <section id="stage" class="stage dark">
    <canvas
      role="img"
      class.over-bread={hand.hovered is :bread(_, _)}
      class.over-mark={hand.hovered is :joint(_) | :notch(_, _)}
      aria-label="The loaf, in {(workshop.loaf.cuts.size + 1).with_noun("piece", "pieces")}"
      on.mount={await scene.show_on(element)}
      on.pointerdown={hand.press(event)}
      on.pointermove={hand.move(event)}
      on.pointerup={hand.lift(event)}
      on.pointercancel={hand.cancel(event)}
      on.wheel.prevent={hand.roll(event)}
    ></canvas>
    if workshop.challenge == :free { <Ideas/> } else { <Hints/> }
    <Applause/>
    <p class="how">
      "Click the bread to cut it. Drag a piece to twist it, or the air to look around."
    </p>
    <div class="view-buttons">
      <button
        class="ghost small icon"
        aria-label="Look from the left"
        on.click={scene.orbit(-30.0, 0.0)}
      >
        <Icon name={icons.rotate_cw}/>
      </button>
      <button
        class="ghost small icon"
        aria-label="Look from the right"
        on.click={scene.orbit(30.0, 0.0)}
      >
        <Icon name={icons.rotate_ccw}/>
      </button>
      <button class="ghost small icon" aria-label="Reset the view" on.click={scene.reset_view()}>
        <Icon name={icons.scan}/>
      </button>
    </div>
  </section>
}
