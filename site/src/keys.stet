// The keyboard's shortcuts.
import widgets/shortcuts { Command }
import ./closing
import ./scene
import ./workshop

const look_degrees = 10.0
const zoom_step = 1.25

table Key      | label: Str                     | keys: Str     | needs_cut: Bool {
  add_cut      | "Add a cut"                    | "c"           | false
  close_loop   | "Close the loop"               | "l"           | false
  previous_cut | "Pick the cut before"          | "["           | false
  next_cut     | "Pick the next cut"            | "]"           | false
  twist_on     | "Twist one notch on"           | "up"          | true
  twist_back   | "Twist one notch back"         | "down"        | true
  toward_heel  | "Move the cut toward the heel" | "left"        | true
  toward_tip   | "Move the cut toward the tip"  | "right"       | true
  lean_left    | "Lean the cut to the left"     | "shift+left"  | true
  lean_right   | "Lean the cut to the right"    | "shift+right" | true
  repeat       | "Repeat from here"             | "r"           | true
  remove       | "Remove the cut"               | "delete"      | true
  put_down     | "Cancel, or let go of the cut" | "escape"      | true
  undo         | "Undo"                         | "mod+z"       | false
  redo         | "Redo"                         | "mod+shift+z" | false
  look_left    | "Look from the left"           | "a"           | false
  look_right   | "Look from the right"          | "d"           | false
  look_higher  | "Look from higher up"          | "w"           | false
  look_lower   | "Look from lower down"         | "s"           | false
  zoom_in      | "Zoom in"                      | "i"           | false
  zoom_out     | "Zoom out"                     | "o"           | false
}

var listener = shortcuts.Listener()

fn commands(keys: [Key]) -> List<Command<Key>> {
  keys.map(key => Command { id: key, label: key.label, keys: key.keys })
}

live listed = Key.all.filter(key => closing.is_for_loop or key != :close_loop)

// While no cut is selected, the arrows are left to scroll the page.
fn is_usable(key: Key) -> Bool {
  if key == :put_down and closing.progress is not none { return true }
  if key == :repeat and not workshop.bench.can_repeat() { return false }
  not key.needs_cut or workshop.bench.selected is not none
}

pub fn press(event: KeyEvent) {
  usable = @listed.filter(key => is_usable(key))
  if @listener.press(event, commands(usable)) is some(key) { run(key) }
}

fn run(key: Key) {
  match key {
    :add_cut => workshop.add_cut()
    :close_loop => closing.begin()
    :previous_cut => workshop.change(it => it.select_next(-1))
    :next_cut => workshop.change(it => it.select_next(1))
    :twist_on => workshop.change(it => it.twist_by(1))
    :twist_back => workshop.change(it => it.twist_by(-1))
    :toward_heel => workshop.change(it => it.slide_by(-1))
    :toward_tip => workshop.change(it => it.slide_by(1))
    :lean_left => workshop.change(it => it.lean_by(-1))
    :lean_right => workshop.change(it => it.lean_by(1))
    :repeat => workshop.repeat()
    :remove => workshop.change(it => it.remove_cut())
    :put_down if closing.progress is not none => closing.end()
    :put_down => if workshop.is_dragging { workshop.cancel_drag() } else { workshop.select(none) }
    :undo => workshop.undo_step()
    :redo => workshop.redo_step()
    :look_left => scene.orbit(-look_degrees, 0.0)
    :look_right => scene.orbit(look_degrees, 0.0)
    :look_higher => scene.orbit(0.0, look_degrees)
    :look_lower => scene.orbit(0.0, -look_degrees)
    :zoom_in => scene.zoom(zoom_step)
    :zoom_out => scene.zoom(1.0 / zoom_step)
  }
}

pub view KeyList() { <shortcuts.Sheet commands={commands(@listed)}/> }
