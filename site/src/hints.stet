// The baker's help: a chalk line to follow, and the next cut spelled out.
import icons { Icon }
import ./chalk
import ./words
import ./workshop

pub view Hints() {
  var is_open = false

  <div class="hints">
    <div class="row">
      <label>
        <input
          type="checkbox"
          role="switch"
          checked={chalk.is_switched_on}
          on.change={chalk.set_switch(checked)}
        />
        "Chalk guide"
      </label>
      <button class="ghost small" aria-expanded={@is_open} on.click={@is_open = not @is_open}>
        <Icon name={icons.lightbulb}/>
        "Hint"
      </button>
    </div>
    if @is_open and not workshop.report.is_finished() { <Hint/> }
  </div>
}

view Hint() {
  live strays = workshop.bench.stray_cuts().size

  <div class="hint" role="status">
    if workshop.bench.hint() is some(cut) {
      <p>
        "Cut at {cut.at} cm, slant it {words.slant(cut.slant)} and twist it {words.twist(cut.twist)}."
      </p>
    }
    if @strays > 0 { <p>"The baker would do without {@strays} of your cuts."</p> }
    <button class="small" on.click={workshop.change(it => it.follow_hint())}>"Do it for me"</button>
  </div>
}
