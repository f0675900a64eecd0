// Steps that the page tests share.
import test_tabs { BoundingBox, BrowserTab, css, open_blank_tab, wait }

// Twists still swing, but over few frames, which keeps the tests quick.
pub fn open_workshop(is_phone: Bool = false) -> BrowserTab {
  tab = open_blank_tab()
  if is_phone {
    tab.add_touch_screen()
    tab.resize(390, 844)
  } else {
    tab.resize(1280, 800)
  }

  tab.set_frame_rate(5)
  tab.visit("/")
  if tab.is_visible("Pick up the knife") { tab.click("Pick up the knife") }
  tab
}

// Without the chalk line, the stage shows nothing but the loaf and its prop.
pub fn open_without_chalk() -> BrowserTab {
  tab = open_workshop()
  tab.click("Chalk guide")
  tab
}

pub fn open_draft(code: Str, is_phone: Bool = false) -> BrowserTab {
  tab = open_workshop(is_phone)
  store_drafts(tab, [code])
  tab.reload()
  tab
}

// A list of loaves, as the page stores its drafts and its window.
pub fn as_stored(codes: [Str]) -> Text {
  "\{\"codes\":[{codes.map(code => "\"{code}\"").join(",")}]}"
}

// These write as another tab would.
pub fn store_drafts(tab: BrowserTab, codes: [Str], is_heard: Bool = true) {
  tab.store(:local, "drafts", as_stored(codes), is_heard: is_heard)
}

pub fn store_window(tab: BrowserTab, codes: [Str]) { tab.store(:local, "window", as_stored(codes)) }

pub fn stored_drafts(tab: BrowserTab) -> Text { tab.stored(:local, "drafts") else "" }
pub fn stored_window(tab: BrowserTab) -> Text { tab.stored(:local, "window") else "" }

// The loaf that was saved last, as it's written in a link.
pub fn saved(tab: BrowserTab) -> Text { stored_drafts(tab).split('"').list()[3] }

// The number of the cut that's selected.
pub fn picked(tab: BrowserTab) -> Int? {
  (try (try tab.texts(css(".inspector h2")).first()).strip_prefix("Cut ")).to_int()
}

// Presses at the first of these points of the window, passes through the rest, and lets go.
pub fn stroke(tab: BrowserTab, path: [(F64, F64)], by_finger: Bool = false) {
  for i, (x, y) in path {
    if not by_finger {
      tab.point_at(css("html"), x, y)
      if i == 0 { tab.pointer_down() }
    } else if i == 0 {
      tab.finger_down(css("html"), x, y)
    } else {
      tab.finger_move(css("html"), x, y)
    }
  }

  if by_finger { tab.finger_up() } else { tab.pointer_up() }
}

pub fn finish_by_hints(tab: BrowserTab, cuts: Int) {
  if not tab.is_visible("Do it for me") { tab.click("Hint") }
  for _ in 0..cuts { tab.click("Do it for me") }
}

// Where the board draws a loaf of this length. It's worked out apart from drawing.stet, so that a
// slip there shows. The drawing is 1,000 units wide, and the loaf runs from 24 to 976.
pub data Ruler { board: BoundingBox, length: Int }

pub fn ruler(tab: BrowserTab, length: Int) -> Ruler {
  Ruler { board: tab.bounding_box(css(".board")), length }
}

pub fn Ruler.pixels_per_cm(self) -> F64 { @board.width * (976.0 - 24.0) / 1000.0 / F64(@length) }

// In pixels from the board's left edge.
pub fn Ruler.x_of(self, along: F64) -> F64 {
  @board.width * 24.0 / 1000.0 + along * @pixels_per_cm()
}

// A press this many pixels down the board is on the row of numbers.
pub const numbers_y = 20.0

pub fn point_at_board(tab: BrowserTab, along: Int, length: Int) {
  places = ruler(tab, length)
  tab.point_at(css(".board"), places.x_of(F64(along)), places.board.height / 2.0)
}

pub fn cut_on_board(tab: BrowserTab, along: Int, length: Int = 100) {
  point_at_board(tab, along, length)
  tab.pointer_down()
  tab.pointer_up()
}

pub fn sum(tab: BrowserTab) -> Text { tab.texts(css(".tools .sum")).join("") }

// The list of cuts that's inside `place`, with a comma between cells.
pub fn listed(tab: BrowserTab, place: Str = ".side") -> List<Text> {
  tab.texts(css("{place} .cut-list td > span"))
    .chunks(5)
    .map(cells => { cells.filter(cell => not cell.is_empty()).join(", ") })
}

pub fn make_frame(tab: BrowserTab) {
  for along in [15, 35, 65, 85] {
    cut_on_board(tab, along)
    tab.click("6 notches")
  }
}

pub fn goals_met(tab: BrowserTab) -> List<Text> { tab.texts(css(".goals .met .goal")) }
pub fn readings(tab: BrowserTab) -> List<Text> { tab.texts(css(".goals small:not(:empty)")) }

// In a test, a search takes 10 ms.
pub fn open_offer(code: Str) -> BrowserTab {
  tab = open_draft(code)
  tab.click("Close the loop")
  wait(1s)
  tab
}

// What the strip under the stage says, apart from its buttons.
pub fn offer(tab: BrowserTab) -> List<Text> { tab.texts(css(".offer :is(h2, li, p)")) }
