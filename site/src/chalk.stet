// Whether the baker's chalk shows, as a line on the stage and as marks on the board.
import storage
import ./closing
import ./workshop

live switch = storage.slot("chalk", true)

pub live is_switched_on = @switch.value

// Free play has no chalk, a finished piece needs none, and a way that's on offer takes its place.
pub live is_showing = @is_switched_on
  and not workshop.challenge.recipe().is_empty()
  and not workshop.report.is_finished()
  and not closing.is_offering

pub fn set_switch(is_on: Bool) { @switch.set(is_on) }
