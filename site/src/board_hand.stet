// What a pointer does on the cutting board. As on the stage, a press is a click until it strays.
// After that, it drags the cut that it took hold of, if any.
import page
import extra/gestures
import ./drawing
import ./workshop

// What a press lands on. The cuts' lines count as one part, since their margins overlap.
pub type Part = number(Size) | lines | bread

data Press {
  pointers: gestures.Pointers = gestures.Pointers.new(),
  // The share of the way across the board at which it began.
  across: F64 = 0.0,
  // The cut that a click picks.
  cut: Size? = none,
  has_strayed: Bool = false,
}

var latest = Press {}

// How far across and down the board a pointer is, as shares of its size.
fn on_board(event: PointerEvent) -> (F64, F64) {
  board = page.rect(".board") else panic("the board is always drawn")
  ((event.client_x - board.x) / board.width, (event.client_y - board.y) / board.height)
}

// The board may scroll under a pointer, which hasn't strayed for that.
fn in_window(event: PointerEvent) -> PointerEvent {
  PointerEvent { ..event, x: event.client_x, y: event.client_y }
}

pub fn press(event: PointerEvent, part: Part) {
  (across, down) = on_board(event)
  cut: Size? = match part {
    :number(index) => index
    :lines => drawing.nearest_cut(workshop.loaf, across, down)
    :bread => none
  }

  // A finger takes hold only of a number, since its swipe from anywhere else scrolls the board.
  can_hold = event.button == 0 and (part is :number(_) or not event.touch)
  if can_hold and cut is some(index) {
    workshop.begin_drag(event.id, index)
  } else if workshop.is_dragging {
    // The board goes on following the pointer that has hold. This one can only click.
    @latest.cut = cut
    return
  }

  @latest = Press { across, cut }
  @latest.pointers.press(in_window(event))
}

pub fn move(event: PointerEvent) {
  if @latest.pointers.move(in_window(event)) is none { return }
  @latest.has_strayed = true
  from = workshop.cut_before_drag()?.at else return
  along = from + drawing.length_of(workshop.loaf, on_board(event).0 - @latest.across)
  workshop.drag(event.id, it => it.slide_to(along))
}

pub fn pick_pressed_cut() { workshop.select(@latest.cut) }

pub fn has_strayed() -> Bool { @latest.has_strayed }
