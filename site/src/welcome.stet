// The first thing that a new player sees: a baguette that ties itself in a knot, and how to play.
import browser
import icons { Icon }
import router
import storage
import vectors
import widgets/dialog
import ./camera { Viewpoint }
import ./challenge { Challenge }
import ./keys { KeyList }
import ./portrait
import ./sculpture { Sculpture, Slices }
import ./tying

const size = vectors.vec2(440.0, 420.0)

live has_been_seen = storage.slot("welcomed", false)

// It opens by itself on a first visit, unless a friend's link has a recipe to show.
pub view Help() {
  var is_open = not @has_been_seen.value and router.query("piece") is none

  <button class="ghost icon" aria-label="How to play" on.click={@is_open = true}>
    <Icon name={icons.circle_question_mark}/>
  </button>
  if @is_open {
    <Welcome
      on.close={
        @is_open = false
        @has_been_seen.set(true)
      }
    />
  }
}

view Welcome(on.close) {
  <dialog.Dialog class="welcome" aria-label="Welcome" on.close={on.close()}>
    <canvas
      class="portrait"
      role="img"
      aria-label="A baguette that ties itself in a knot"
      on.mount={await perform(element)}
    ></canvas>
    <div class="stack">
      <h2>"The baker wants a window display, and has only straight loaves."</h2>
      <ol>
        <li><strong>"Slice"</strong>" the loaf on the slant."</li>
        <li>
          <strong>"Twist"</strong>
          " the cut, a notch at a time. The rest of the loaf swings off in a new direction."
        </li>
        <li>
          <strong>"Carry on"</strong>" until it frames a picture, climbs a bottle or ties a knot."
        </li>
      </ol>
      <p class="muted">"The chalk line shows one way to do each, but any way counts."</p>
      <button class="primary" autofocus on.click={on.close()}>"Pick up the knife"</button>
      <details>
        <summary>"Keyboard"</summary>
        <KeyList/>
      </details>
    </div>
  </dialog.Dialog>
}

fn perform(canvas: HTMLCanvasElement) {
  loaf = Challenge.knot.bakers_loaf()
  slices = Slices.of(loaf)
  began = await Window.next_frame()
  var seconds = 0.0
  loop {
    shape = tying.shape_at(loaf, Challenge.knot.start(), seconds)
    viewpoint = Viewpoint { turn: 22.0 * (seconds * 0.6).sin(), tilt: 12.0 }
    portrait.paint_whole(canvas, size, Sculpture(shape, slices, none), viewpoint)
    if Window.matches_media("(prefers-reduced-motion: reduce)") { return }
    seconds = (await Window.next_frame() - began) / 1000.0
  }
}
