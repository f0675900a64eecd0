// The strip under the stage, where a way to close the loop is looked for and offered.
import ./closing
import ./way { Way }
import ./words

// The element is always there, so that a screen reader tells of what appears in it.
pub view Offer() {
  // On a phone, the page may have been scrolled past the stage.
  task keep_in_sight {
    run while closing.progress is not none
    restart on closing.progress

    await next_draw()
    Window.scroll_into_view("offer")
    Window.scroll_into_view("stage")
  }

  <section id="offer" class="offer" aria-label="Closing the loop" aria-live="polite" tabindex="-1">
    if closing.progress is some(progress) {
      <div class="card">
        match progress {
          :looking => <p><span class="spinner" aria-hidden="true"></span>"Looking for a way…"</p>
          :offering(ways, shown) => <Choice way={ways[shown]} number={shown + 1} count={ways.size}/>
          :mend_first => <p>"Mend the collision first."</p>
          :no_way => <p>
            "Four more cuts won't close this. Leave a longer tail, or turn it toward the heel."
          </p>
          :could_not_look => <p>
            "The search couldn't start. Check your connection, and try again."
          </p>
        }
        <button class="ghost small cancel" on.click={closing.end()}>
          if progress is :looking | :offering(_, _) { "Cancel" } else { "Dismiss" }
        </button>
      </div>
    }
  </section>
}

view Choice(way: Way, number: Int, count: Int) {
  <div class="stepper">
    <button class="small" on.click={closing.show_next(-1)}>"Previous"</button>
    <h2>"Way {number} of {count}"</h2>
    <button class="small" on.click={closing.show_next(1)}>"Next"</button>
  </div>
  <ol>
    for i, cut in way.cuts key i {
      <li>"Cut at {cut.at} cm, {words.slant(cut.slant)}, {words.twist(cut.twist)}"</li>
    }
  </ol>
  if not way.fills_order {
    <p class="shortfall">"This closes the loop, but doesn't fill the order."</p>
  }
  <button class="primary small" on.click={closing.accept()}>"Make these cuts"</button>
}
