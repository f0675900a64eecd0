// The search for a way to close the loop, and the offer that it leads to. Neither is part of the
// loaf, so neither is saved or undone.
import worker
import ./challenge { Challenge }
import ./loaf { Loaf }
import ./search
import ./way { Way }
import ./workshop

pub type Progress =
  | looking
  | offering(ways: List<Way>, shown: Size)
  | mend_first
  | no_way
  | could_not_look

data Request { challenge: Challenge, loaf: Loaf, progress: Progress }

var request: Request? = none

live is_stale =
  @request is some(asked) and (asked.challenge != workshop.challenge or asked.loaf != workshop.loaf)

pub live progress: Progress? = if @is_stale { none } else { @request?.progress }
pub live shown: Way? = if @progress is some(:offering(ways, index)) { ways[index] } else { none }

pub live is_offering = @shown is not none

pub live is_for_loop = workshop.challenge != :spiral
pub live can_look = @is_for_loop and not workshop.report.ends.are_closed()

// Going back to the loaf, as Undo may, doesn't bring its offer back.
task end_on_change {
  run while @is_stale

  end()
}

pub fn begin() {
  workshop.begin_step()
  if not @can_look or @progress is some(:looking | :offering(_, _)) { return }
  look(workshop.challenge, workshop.loaf)
}

action look(challenge: Challenge, loaf: Loaf) {
  restart if running

  @request = Request { challenge, loaf, progress: :looking }
  found: Progress = match await worker.run(() => search.answer(challenge, loaf)) {
    some(:ways(ways)) => :offering(ways, 0)
    some(:mend_first) => :mend_first
    some(:no_way) => :no_way
    none => :could_not_look
  }

  @request = Request { challenge, loaf, progress: found }
}

// Stopping the search ends its worker too.
pub fn end() {
  look.stop()
  @request = none
}

// Goes to the next way if `step` is 1, or the one before if it's -1, and around at the ends.
pub fn show_next(step: Int) {
  if edit @request is some(asked) and edit asked.progress is :offering(ways, index) {
    index = (index + step).floor_mod(ways.size)
  }
}

pub fn accept() {
  chosen = @shown else return
  workshop.change(it => it.close_by(chosen))
}
