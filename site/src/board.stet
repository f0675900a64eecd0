// The cutting board, where the loaf is shown straight, to be cut.
import page
import ./board_hand
import ./chalk
import ./closing
import ./drawing { CutLine, Drawing }
import ./geometry
import ./workshop

// When the board scrolls to an offered cut, it leaves this many pixels to the left of the cut's
// middle, for the half of its line that leans that way.
const lead_in_pixels = 40.0

// A cut's upright margin ends this far down the board, where the pieces' lengths begin.
const upright_end = "78%"

pub view Board() {
  // Where the knife is hovering, in centimeters.
  var knife: Int? = none

  fn place(event: PointerEvent) -> Int { drawing.place_at(workshop.loaf, event.x / event.width) }

  // A narrow window shows only part of the board, and the tail is at its far end.
  task show_offered_cuts {
    restart on closing.shown

    first = closing.shown?.cuts.first() else return
    board = page.rect(".board") else return
    left = drawing.percent_across(workshop.loaf, first.at) / 100.0 * board.width - lead_in_pixels
    Window.scroll("board-scroller", geometry.whole(left), 0)
  }

  <div id="board-scroller" class="board-scroller">
    <div
      class="board"
      // Each part reports its own presses. An element follows a pointer beyond its edges only if it
      // hears both its press and its moves, which is what this file's empty handlers are for.
      on.pointerdown={}
      on.pointermove={board_hand.move(event)}
      on.pointerup={workshop.let_go(event.id)}
      on.pointercancel={workshop.take_back(event.id)}
      // A browser would take a short drag for a tap, on whatever has come to be under the finger.
      on.touchend={if board_hand.has_strayed() { event.prevent_default() }}
    >
      <Drawing loaf={workshop.loaf}>
        if workshop.bench.selected_cut() is some(cut) {
          <CutLine loaf={workshop.loaf} cut={cut} class="selected"/>
        }
        for cut in closing.shown?.cuts else [] key cut.at {
          <CutLine loaf={workshop.loaf} cut={cut} class="offered"/>
        }
        if @knife is some(along) and workshop.bench.proposed_cut(along) is some(cut) {
          <CutLine loaf={workshop.loaf} cut={cut} class="knife"/>
        }
      </Drawing>
      // The blade can't hear the press itself, or it would follow a click that slips onto a line.
      <div role="presentation" on.pointerdown={board_hand.press(event, :bread)}>
        <div
          class="blade"
          role="presentation"
          on.pointermove={if not event.touch { @knife = place(event) }}
          on.pointerleave={@knife = none}
          on.click={workshop.cut(place(event))}
        ></div>
        if chalk.is_showing { <ChalkMarks/> }
      </div>
      <Lines/>
      <Numbers/>
      if @knife is some(along) and workshop.bench.proposed_cut(along) is not none {
        <span class="knife-label" style.left="{drawing.percent_across(workshop.loaf, along)}%">
          "{along} cm"
        </span>
      }
    </div>
  </div>
}

// Unseen margins around each cut's line, and upright ones that lead to its number.
view Lines() {
  <svg
    class="lines"
    viewBox="0 0 {drawing.width} {drawing.height}"
    role="presentation"
    on.pointerdown={board_hand.press(event, :lines)}
    // As for a number, a drag is followed even if its first move takes it off the board.
    on.pointermove={}
    on.click={board_hand.pick_pressed_cut()}
  >
    for i, cut in workshop.loaf.cuts key i {
      across = "{drawing.percent_across(workshop.loaf, cut.at)}%"
      <line class="upright" x1={across} x2={across} y2={upright_end}/>
      <CutLine loaf={workshop.loaf} cut={cut}/>
    }
  </svg>
}

view Numbers() {
  for i, cut in workshop.loaf.cuts key i {
    <button
      class="plain cut-number"
      aria-label="Cut {i + 1}"
      aria-pressed={workshop.bench.selected == i}
      style.left="{drawing.percent_across(workshop.loaf, cut.at)}%"
      on.click={workshop.select(i)}
      on.pointerdown={board_hand.press(event, :number(i))}
      // A drag is followed even if its first move takes it off the board.
      on.pointermove={}
    >
      <span>"{i + 1}"</span>
    </button>
  }
}

// The places where the baker would cut, and the player hasn't.
view ChalkMarks() {
  for bakers in workshop.challenge.recipe() key bakers.at {
    if workshop.loaf.cuts.any(cut => cut.at == bakers.at) { continue }
    <button
      class="plain chalk-mark"
      aria-label="Cut at {bakers.at} cm"
      style.left="{drawing.percent_across(workshop.loaf, bakers.at)}%"
      on.click={workshop.cut(bakers.at, bakers.slant)}
    >
      <span>"+"</span>
    </button>
  }
}
