// The keyboard's shortcuts.
import widgets/shortcuts { Command }
import ./closing
import ./scene
import ./workshop

const look_degrees = 10.0
const zoom_step = 1.25

// A key whose need isn't met is left to the browser. So while no cut is selected, the arrows scroll
// the page.
type Need = nothing | cut | room_to_repeat | cut_or_search

fn Need.is_met(self) -> Bool {
  match self {
    :nothing => true
    :cut => workshop.bench.selected is not none
    :room_to_repeat => workshop.bench.can_repeat()
    :cut_or_search => workshop.bench.selected is not none or closing.progress is not none
  }
}

table Key      | label: Str                     | keys: Str     | needs: Need {
  add_cut      | "Add a cut"                    | "c"           | :nothing
  close_loop   | "Close the loop"               | "l"           | :nothing
  previous_cut | "Pick the cut before"          | "["           | :nothing
  next_cut     | "Pick the next cut"            | "]"           | :nothing
  twist_on     | "Twist one notch on"           | "up"          | :cut
  twist_back   | "Twist one notch back"         | "down"        | :cut
  toward_heel  | "Move the cut toward the heel" | "left"        | :cut
  toward_tip   | "Move the cut toward the tip"  | "right"       | :cut
  lean_left    | "Lean the cut to the left"     | "shift+left"  | :cut
  lean_right   | "Lean the cut to the right"    | "shift+right" | :cut
  repeat       | "Repeat from here"             | "r"           | :room_to_repeat
  remove       | "Remove the cut"               | "delete"      | :cut
  put_down     | "Cancel, or let go of the cut" | "escape"      | :cut_or_search
  undo         | "Undo"                         | "mod+z"       | :nothing
  redo         | "Redo"                         | "mod+shift+z" | :nothing
  look_left    | "Look from the left"           | "a"           | :nothing
  look_right   | "Look from the right"          | "d"           | :nothing
  look_higher  | "Look from higher up"          | "w"           | :nothing
  look_lower   | "Look from lower down"         | "s"           | :nothing
  zoom_in      | "Zoom in"                      | "i"           | :nothing
  zoom_out     | "Zoom out"                     | "o"           | :nothing
}

var listener = shortcuts.Listener()

fn commands(keys: [Key]) -> List<Command<Key>> {
  keys.map(key => Command { id: key, label: key.label, keys: key.keys })
}

live listed = Key.all.filter(key => closing.is_for_loop or key != :close_loop)

pub fn press(event: KeyEvent) {
  usable = @listed.filter(key => key.needs.is_met())
  if @listener.press(event, commands(usable)) is some(key) { run(key) }
}

fn run(key: Key) {
  match key {
    :add_cut => workshop.add_cut()
    :close_loop => closing.begin()
    :previous_cut => workshop.change(it => it.select_next(-1))
    :next_cut => workshop.change(it => it.select_next(1))
    :twist_on => workshop.change(it => it.twist_by(1))
    :twist_back => workshop.change(it => it.twist_by(-1))
    :toward_heel => workshop.change(it => it.slide_by(-1))
    :toward_tip => workshop.change(it => it.slide_by(1))
    :lean_left => workshop.change(it => it.lean_by(-1))
    :lean_right => workshop.change(it => it.lean_by(1))
    :repeat => workshop.repeat()
    :remove => workshop.change(it => it.remove_cut())
    :put_down if closing.progress is not none => closing.end()
    :put_down => if workshop.is_dragging { workshop.cancel_drag() } else { workshop.select(none) }
    :undo => workshop.undo_step()
    :redo => workshop.redo_step()
    :look_left => scene.orbit(-look_degrees, 0.0)
    :look_right => scene.orbit(look_degrees, 0.0)
    :look_higher => scene.orbit(0.0, look_degrees)
    :look_lower => scene.orbit(0.0, -look_degrees)
    :zoom_in => scene.zoom(zoom_step)
    :zoom_out => scene.zoom(1.0 / zoom_step)
  }
}

pub view KeyList() { <shortcuts.Sheet commands={commands(@listed)}/> }
