// The finished pieces that are in the shop window, and the one whose recipe is open.
import browser
import json { Json }
import router
import storage
import widgets/toasts
import ./challenge { Challenge }
import ./code
import ./exhibit { Exhibit }
import ./workshop

// The newest comes first.
data Shelf is Json { codes: List<Text> = [] }

live saved = storage.slot("window", Shelf {})
live codes = code.tidied(@saved.value.codes)

pub var reading: Exhibit? = none

pub live exhibits = @codes.filter_map(text => Exhibit.read(text))
pub live has_bench_piece = @codes.has(code.write(workshop.challenge, workshop.loaf))

pub fn has_done(challenge: Challenge) -> Bool {
  @exhibits.any(exhibit => exhibit.challenge() == challenge)
}

// Puts the piece that's on the bench in the window, unless it's there already, and opens its
// recipe.
pub fn show_bench_piece() {
  exhibit = Exhibit.of(workshop.bench) else return
  add(exhibit.code())
  @reading = exhibit
}

fn add(text: Text) {
  @saved.change(it => if not code.tidied(it.codes).has(text) { it.codes.insert(0, text) })
}

pub action take_out(text: Text) {
  overlap if running

  @saved.change(it => it.codes.retain(other => not code.tidied([other]).has(text)))
  if await toasts.show_with_button("It's been taken out of the window.", "Put it back") {
    add(text)
  }
}

pub fn open_recipe(exhibit: Exhibit) { @reading = exhibit }

// The link that led here is dropped, or a reload would open its recipe again.
pub fn close_recipe() {
  @reading = none
  if router.query("piece") is not none { router.replace("?") }
}

pub action copy_link(text: Text) {
  skip if running

  link = "{window.location.origin}{window.location.pathname}?piece={text}"
  if await Clipboard.write(link) {
    toasts.show("The link has been copied.", kind: :success)
  } else {
    toasts.show("This browser wouldn't copy it. The link is {link}", duration: 0s)
  }
}

// A friend's link only opens a recipe, and leaves the bench and the window as they were.
task follow_link {
  text = router.query("piece") else return
  @reading = Exhibit.read(text)
  if @reading is none {
    toasts.show("That link doesn't lead to a finished piece.", kind: :error)
  }
}
