// The cutting board, where the loaf is shown straight, to be cut.
import page
import extra/gestures
import ./closing
import ./drawing { CutLine, Drawing }
import ./geometry
import ./workshop

// As on the stage, a press is a click until it strays. It began `share` of the way across the
// board, and if it took hold of a cut, that was `cut_at` centimeters along the loaf.
data Press { pointers: gestures.Pointers, share: F64, cut_at: Int?, has_strayed: Bool = false }

// The board may scroll under a pointer, which hasn't strayed for that.
fn in_window(event: PointerEvent) -> PointerEvent {
  PointerEvent { ..event, x: event.client_x, y: event.client_y }
}

pub view Board() {
  // Where the knife is hovering, in centimeters.
  var knife: Int? = none

  var latest: Press? = none

  fn place(event: PointerEvent) -> Int { drawing.place_at(workshop.loaf, event.x / event.width) }

  fn begin(event: PointerEvent) {
    if workshop.is_dragging and not workshop.is_dragged_by(event.id) { return }
    var pointers = gestures.Pointers.new()
    pointers.press(in_window(event))
    cut = if workshop.is_dragging { workshop.bench.selected_cut() } else { none }
    @latest = Press { pointers, share: event.x / event.width, cut_at: cut?.at }
  }

  fn follow(event: PointerEvent) {
    edit press = @latest else return
    if press.pointers.move(in_window(event)) is none { return }
    press.has_strayed = true
    from = press.cut_at else return
    along = from + drawing.length_of(workshop.loaf, event.x / event.width - press.share)
    workshop.drag(event.id, it => it.slide_to(along))
  }

  // A narrow window shows only part of the board, and the tail is at its far end.
  task show_offered_cuts {
    restart on closing.shown

    first = closing.shown?.cuts.first() else return
    board = page.rect(".board") else return
    left = drawing.percent_across(workshop.loaf, first.at) / 100.0 * board.width - 40.0
    Window.scroll("board-scroller", geometry.whole(left), 0)
  }

  <div id="board-scroller" class="board-scroller">
    <div
      class="board"
      on.pointerdown={begin(event)}
      on.pointermove={follow(event)}
      on.pointerup={workshop.let_go(event.id)}
      on.pointercancel={workshop.take_back(event.id)}
      // A browser would take a short drag for a tap, on whatever has come to be under the finger.
      on.touchend={if @latest?.has_strayed == true { event.prevent_default() }}
    >
      <Drawing loaf={workshop.loaf}>
        if workshop.bench.selected_cut() is some(cut) {
          <CutLine loaf={workshop.loaf} cut={cut} class="selected"/>
        }
        for cut in closing.shown?.cuts else [] key cut.at {
          <CutLine loaf={workshop.loaf} cut={cut} class="offered"/>
        }
        if @knife is some(along) and workshop.bench.cut_at(along) is some(cut) {
          <CutLine loaf={workshop.loaf} cut={cut} class="knife"/>
        }
      </Drawing>
      <div
        class="blade"
        role="presentation"
        on.pointermove={if not event.touch { @knife = place(event) }}
        on.pointerleave={@knife = none}
        on.click={workshop.cut(place(event))}
      ></div>
      if closing.shows_chalk { <ChalkMarks/> }
      <Lines/>
      <Handles/>
      if @knife is some(along) and workshop.bench.cut_at(along) is not none {
        <span class="knife-label" style.left="{drawing.percent_across(workshop.loaf, along)}%">
          "{along} cm"
        </span>
      }
    </div>
  </div>
}

// Unseen margins around each cut's line, and up to its number. Where they overlap, a press goes to
// the nearest cut. A finger only picks one here, since its swipe scrolls the board.
view Lines() {
  var pressed: Size? = none

  fn press(event: PointerEvent) {
    @pressed = drawing.nearest_cut(workshop.loaf, event.x / event.width, event.y / event.height)
    if event.button == 0 and not event.touch and @pressed is some(index) {
      workshop.begin_drag(event.id, index)
    }
  }

  <svg
    class="lines"
    viewBox="0 0 {drawing.width} {drawing.height}"
    role="presentation"
    on.pointerdown={press(event)}
    on.pointermove={}
    on.click={workshop.select(@pressed)}
  >
    for i, cut in workshop.loaf.cuts key i {
      across = "{drawing.percent_across(workshop.loaf, cut.at)}%"
      <line class="upright" x1={across} x2={across} y2="78%"/>
      <CutLine loaf={workshop.loaf} cut={cut}/>
    }
  </svg>
}

view Handles() {
  for i, cut in workshop.loaf.cuts key i {
    <button
      class="plain handle"
      aria-label="Cut {i + 1}"
      aria-pressed={workshop.bench.selected == i}
      style.left="{drawing.percent_across(workshop.loaf, cut.at)}%"
      on.click={workshop.select(i)}
      on.pointerdown={if event.button == 0 { workshop.begin_drag(event.id, i) }}
      on.pointermove={}
    >
      <span>"{i + 1}"</span>
    </button>
  }
}

// The places where the baker would cut, and the player hasn't.
view ChalkMarks() {
  for bakers in workshop.challenge.recipe() key bakers.at {
    if workshop.loaf.cuts.any(cut => cut.at == bakers.at) { continue }
    <button
      class="plain chalk-mark"
      aria-label="Cut at {bakers.at} cm"
      style.left="{drawing.percent_across(workshop.loaf, bakers.at)}%"
      on.click={workshop.cut(bakers.at, bakers.slant)}
    >
      <span>"+"</span>
    </button>
  }
}
