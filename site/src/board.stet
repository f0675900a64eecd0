// The cutting board, where the loaf is shown straight, to be cut.
import page
import ./closing
import ./drawing { CutLine, Drawing }
import ./geometry
import ./workshop

pub view Board() {
  // Where the knife is hovering, in centimeters.
  var knife: Int? = none

  // How far from its cut a handle was taken hold of, so that the cut doesn't jump.
  var grip = 0

  fn place(event: PointerEvent) -> Int { drawing.place_at(workshop.loaf, event.x / event.width) }

  fn follow(event: PointerEvent) {
    along = place(event) - @grip
    workshop.drag(event.id, it => it.slide_to(along))
  }

  // A narrow window shows only part of the board, and the tail is at its far end.
  task show_offered_cuts {
    restart on closing.shown

    first = closing.shown?.cuts.first() else return
    board = page.rect(".board") else return
    left = drawing.percent_across(workshop.loaf, first.at) / 100.0 * board.width - 40.0
    Window.scroll("board-scroller", geometry.whole(left), 0)
  }

  <div id="board-scroller" class="board-scroller">
    <div
      class="board"
      on.pointerdown={
        if workshop.is_dragged_by(event.id) and workshop.bench.selected_cut() is some(cut) {
          @grip = place(event) - cut.at
        }
      }
      on.pointermove={follow(event)}
      on.pointerup={workshop.let_go(event.id)}
      on.pointercancel={workshop.take_back(event.id)}
    >
      <Drawing loaf={workshop.loaf}>
        if workshop.bench.selected_cut() is some(cut) {
          <CutLine loaf={workshop.loaf} cut={cut} class="selected"/>
        }
        for cut in closing.shown?.cuts else [] key cut.at {
          <CutLine loaf={workshop.loaf} cut={cut} class="offered"/>
        }
        if @knife is some(along) and workshop.bench.cut_at(along) is some(cut) {
          <CutLine loaf={workshop.loaf} cut={cut} class="knife"/>
        }
      </Drawing>
      <div
        class="blade"
        role="presentation"
        on.pointermove={if not event.touch { @knife = place(event) }}
        on.pointerleave={@knife = none}
        on.click={workshop.cut(place(event))}
      ></div>
      if closing.shows_chalk { <ChalkMarks/> }
      <Handles/>
      if @knife is some(along) and workshop.bench.cut_at(along) is not none {
        <span class="knife-label" style.left="{drawing.percent_across(workshop.loaf, along)}%">
          "{along} cm"
        </span>
      }
    </div>
  </div>
}

view Handles() {
  for i, cut in workshop.loaf.cuts key i {
    <button
      class="plain handle"
      aria-label="Cut {i + 1}"
      aria-pressed={workshop.bench.selected == i}
      style.left="{drawing.percent_across(workshop.loaf, cut.at)}%"
      on.click={workshop.select(i)}
      on.pointerdown={if event.button == 0 { workshop.begin_drag(event.id, i) }}
      on.pointermove={}
    >
      <span>"{i + 1}"</span>
    </button>
  }
}

// The places where the baker would cut, and the player hasn't.
view ChalkMarks() {
  for bakers in workshop.challenge.recipe() key bakers.at {
    if workshop.loaf.cuts.any(cut => cut.at == bakers.at) { continue }
    <button
      class="plain chalk-mark"
      aria-label="Cut at {bakers.at} cm"
      style.left="{drawing.percent_across(workshop.loaf, bakers.at)}%"
      on.click={workshop.cut(bakers.at, bakers.slant)}
    >
      <span>"+"</span>
    </button>
  }
}
