// The row of buttons over the cutting board.
import icons { Icon }
import ./closing
import ./words
import ./workshop

pub view Tools() {
  <div class="tools">
    <button class="small" on.click={workshop.add_cut()}>
      <Icon name={icons.slice}/>
      "Add a cut"
    </button>
    if closing.is_for_loop {
      <button class="small" disabled={not closing.can_look} on.click={closing.begin()}>
        <Icon name={icons.lasso}/>
        "Close the loop"
      </button>
    }
    <p class="sum">{words.sum(workshop.loaf.piece_lengths())}</p>
    <button
      class="ghost small icon"
      aria-label="Undo"
      disabled={not workshop.can_undo}
      on.click={workshop.undo_step()}
    >
      <Icon name={icons.undo_2}/>
    </button>
    <button
      class="ghost small icon"
      aria-label="Redo"
      disabled={not workshop.can_redo}
      on.click={workshop.redo_step()}
    >
      <Icon name={icons.redo_2}/>
    </button>
    <button
      class="ghost small"
      disabled={workshop.loaf.cuts.is_empty()}
      on.click={workshop.start_over()}
    >
      "Fresh loaf"
    </button>
  </div>
}
