// The card that lists a finished piece's cuts and twists.
import icons { Icon }
import widgets/dialog
import ./cut_list { CutList }
import ./drawing { Drawing }
import ./exhibit { Exhibit }
import ./portrait { Portrait }
import ./shelf
import ./words
import ./workshop

pub view Recipe(exhibit: Exhibit, on.leave) {
  live challenge = exhibit.challenge()

  <dialog.Dialog class="recipe" aria-label="Recipe" on.close={shelf.close_recipe()}>
    <header>
      <hgroup>
        <h2>{@challenge.title}</h2>
        <p>{words.summary(exhibit.loaf())}</p>
      </hgroup>
      <button class="ghost icon" aria-label="Close the recipe" on.click={shelf.close_recipe()}>
        <Icon name={icons.x}/>
      </button>
    </header>
    <div class="recipe-body">
      <Portrait challenge={@challenge} loaf={exhibit.loaf()} width={440.0} height={400.0}/>
      <CutList loaf={exhibit.loaf()}/>
    </div>
    <Drawing loaf={exhibit.loaf()} role="img" aria-label="Where to cut">
      for i, cut in exhibit.loaf().cuts key i {
        <text class="length" x="{drawing.percent_across(exhibit.loaf(), cut.at)}%" y="18">
          "{i + 1}"
        </text>
      }
    </Drawing>
    <p class="sum">{words.sum(exhibit.loaf().piece_lengths())}</p>
    <p class="method">
      "Lay the loaf with its heel on your left, and make every cut straight down. "
      "Take the pieces apart, and join them again one at a time from the heel, each at its twist. "
      "Lengths follow the center line, and slants are measured from square across. "
      "A notch is 30°, clockwise as you look along the loaf from the heel."
    </p>
    <footer>
      <button class="ghost" on.click={Window.print()}><Icon name={icons.printer}/>"Print"</button>
      <button class="ghost" on.click={shelf.copy_link(exhibit.code())}>
        <Icon name={icons.link}/>"Copy link"
      </button>
      if exhibit.loaf() != workshop.loaf or @challenge != workshop.challenge {
        <button
          on.click={
            workshop.load(exhibit.bench)
            on.leave()
          }
        >
          "Put it on the bench"
        </button>
      } else if @challenge.next() is some(next) {
        <button
          class="primary"
          on.click={
            workshop.open(next)
            on.leave()
          }
        >
          "Next: {next.title}"
        </button>
      }
    </footer>
  </dialog.Dialog>
}
