// What the player is working on. Every change to the loaf comes through here.
import json { Json }
import storage
import extra/undo
import widgets/toasts
import ./bench { Bench }
import ./challenge { Challenge }
import ./code
import ./loaf { Cut, Loaf, Slant }
import ./report { Report }
import ./shape { Shape }

// Each challenge's loaf, as its code. The one that was worked on last comes first.
data Drafts is Json { codes: List<Text> = [] }

live drafts = storage.slot("drafts", Drafts {}, on.outside_change: take_other_tabs_work())

pub var bench = saved_benches().first() else Bench(:frame)
var history = undo.History<Bench>.new()

// A challenge that's been left keeps its history, with the loaf that the history leads back from.
data SetAside { loaf: Loaf, history: undo.History<Bench> }

var set_aside = Map<Challenge, SetAside>()

// The pointer that has hold of the selected cut, and the bench as it was when it took hold. A whole
// drag is one step to undo.
data Drag { pointer: Int, before: Bench }

var held: Drag? = none

pub live challenge = @bench.challenge
pub live loaf = @bench.loaf
pub live shape = Shape(@loaf, @challenge.start())
pub live report = Report(@challenge, @loaf)
pub live can_undo = @history.can_undo()
pub live can_redo = @history.can_redo()
pub live is_dragging = @held is not none

// Takes in any save that this tab has missed, so as not to write over it.
fn catch_up() { @drafts.read_again() }

// Every step begins here, with the latest loaf and with no drag under way.
pub fn begin_step() {
  catch_up()
  finish_drag()
}

pub fn change(tool: fn(edit Bench)) {
  begin_step()
  before = @bench
  tool(edit @bench)
  record(before)
}

// Selecting a cut isn't a step, and nor is a change that left the loaf as it was.
fn record(before: Bench) {
  if before.loaf == @bench.loaf { return }
  @history.record(before)
  save()
}

fn save() {
  (name, draft) = (@challenge.name, code.write(@challenge, @loaf))
  @drafts.change(it => it.codes = [draft] + it.codes.filter(other => not other.starts_with(name)))
}

fn saved_benches() -> List<Bench> { @drafts.value.codes.filter_map(draft => code.read(draft)) }

fn saved_bench(wanted: Challenge) -> Bench {
  saved_benches().first_where(saved => saved.challenge == wanted) else Bench(wanted)
}

// The history goes too, or Undo would erase what the other tab did.
fn take_other_tabs_work() {
  saved = saved_bench(@challenge)
  if saved.loaf == (@held?.before else @bench).loaf { return }
  @held = none
  @bench = saved
  @history.clear()
}

pub fn select(index: Size?) { change(it => it.select(index)) }

// Without a slant, or without room for it, the knife picks one.
pub fn cut(along: Int, slant: Slant? = none) {
  if @bench.proposed_cut(along) is none {
    toasts.show("There's no room for a cut at {along} cm. It's too near an end or another cut.")
  }

  change(it => it.make_cut(along, slant))
}

pub fn add_cut() {
  match @bench.roomiest_place() {
    some(along) => cut(along)
    none => toasts.show("There's no room for another cut.")
  }
}

pub fn repeat() {
  // The cuts are counted once any missed save is in, since that may leave nothing to repeat.
  begin_step()
  own = @loaf.cuts.size
  change(it => it.repeat())
  made = @loaf.cuts.size - own
  if made > 0 { toasts.show("Made {made.with_noun("cut", "cuts")}.") }
}

pub fn start_over() { change(it => it = Bench(it.challenge)) }

pub fn open(chosen: Challenge) {
  if chosen == @challenge { return }
  begin_step()
  @set_aside[@challenge] = SetAside { loaf: @loaf, history: @history }
  @bench = saved_bench(chosen)
  @history.clear()

  // If another tab has changed the loaf since, the history is no longer its own.
  if @set_aside.get(chosen) is some(left) and left.loaf == @bench.loaf { @history = left.history }
}

// Undo brings back the loaf that this replaces.
pub fn load(other: Bench) {
  open(other.challenge)
  change(it => it = other)
}

pub fn undo_step() {
  begin_step()
  if @history.undo(edit @bench) { save() }
}

pub fn redo_step() {
  begin_step()
  if @history.redo(edit @bench) { save() }
}

pub fn begin_drag(pointer: Int, index: Size) {
  select(index)
  @held = Drag { pointer, before: @bench }
}

fn is_dragged_by(pointer: Int) -> Bool { @held?.pointer == pointer }

// The cut that's held, as it was when the drag began.
pub fn cut_before_drag() -> Cut? { (try @held).before.selected_cut() }

// Anything else that changes the bench ends a drag, and so does another finger's taking hold. The
// pointer's later moves then do nothing.
pub fn drag(pointer: Int, tool: fn(edit Bench)) {
  if is_dragged_by(pointer) { tool(edit @bench) }
}

pub fn let_go(pointer: Int) {
  if not is_dragged_by(pointer) { return }
  catch_up()
  finish_drag()
}

fn finish_drag() {
  if @held.take() is some(ended) { record(ended.before) }
}

pub fn take_back(pointer: Int) {
  if is_dragged_by(pointer) { cancel_drag() }
}

pub fn cancel_drag() {
  if @held.take() is some(ended) { @bench = ended.before }
}
