// The shop window, and the button that leads to it.
import icons { Icon }
import widgets/dialog
import ./exhibit { Exhibit }
import ./portrait { Portrait }
import ./recipe { Recipe }
import ./shelf
import ./words
import ./workshop

pub view ShopWindow() {
  var is_open = false

  <button class="window-button" aria-label="Shop window" on.click={@is_open = true}>
    <Icon name={icons.store}/>
    <span class="wide-only">"Shop window"</span>
    <span class="badge">"{shelf.exhibits.size}"</span>
  </button>
  if @is_open { <Display on.close={@is_open = false}/> }
  if shelf.reading is some(exhibit) {
    <Recipe
      key={exhibit.code()}
      exhibit={exhibit}
      on.leave={
        shelf.close_recipe()
        @is_open = false
      }
    />
  }
}

view Display(on.close) {
  <dialog.Dialog class="display" aria-label="The shop window" on.close={on.close()}>
    <header>
      <h2>"The shop window"</h2>
      <button class="ghost icon" aria-label="Close the window" on.click={on.close()}>
        <Icon name={icons.x}/>
      </button>
    </header>
    if shelf.exhibits.is_empty() {
      <p class="empty">"It's bare. Fill one of the baker's orders, and your piece can go here."</p>
    }
    <ul class="exhibits" tabindex="-1">
      for exhibit in shelf.exhibits key exhibit.code() { <Tile exhibit={exhibit}/> }
    </ul>
  </dialog.Dialog>
}

view Tile(exhibit: Exhibit) {
  live title = exhibit.challenge().title

  <li>
    <button class="plain" aria-label="Recipe for {@title}" on.click={shelf.open_recipe(exhibit)}>
      <Portrait challenge={exhibit.challenge()} loaf={exhibit.loaf()} width={260.0} height={220.0}/>
      <strong>{@title}</strong>
      <small>{words.summary(exhibit.loaf())}</small>
    </button>
    <button
      class="ghost small icon"
      aria-label="Take out {@title}"
      on.click={shelf.take_out(exhibit.code())}
    >
      <Icon name={icons.trash_2}/>
    </button>
  </li>
}

// This appears on the stage once every goal is met.
pub view Applause() {
  <div class="applause" role="status">
    if workshop.report.is_finished() {
      if workshop.challenge != :free { <strong>"Magnifique !"</strong> }
      <button on.click={shelf.show_bench_piece()}>
        if shelf.has_bench_piece { "See its recipe" } else { "Put it in the window" }
      </button>
    }
  </div>
}
