// A few more cuts in a loaf's tail, which close its loop. The search only proposes cuts, and
// nothing is a Way until it has been judged here, as any loaf on the bench is.
import ./challenge { Challenge }
import ./collisions
import ./loaf { Cut, Loaf }
import ./props { Prop }
import ./report { Report }
import ./shape { Shape }

pub const most_cuts = 4

// `before` is the player's loaf, and `after` is that loaf with `cuts` made in it.
pub type Way {
  pub readonly challenge: Challenge,
  pub readonly before: Loaf,
  pub readonly cuts: List<Cut>,
  pub readonly after: Loaf,
  pub readonly fills_order: Bool,
}
  claim 1 <= @cuts.size <= 4 and every cut in @cuts { 1 <= cut.twist <= 11 }
  // The player's cuts are all as they were, and the new ones lie beyond them.
  claim @after.length == @before.length and @after.cuts == @before.cuts + @cuts
  claim is_sound_loop(@challenge, Shape(@after, @challenge.start()))
  claim @fills_order == Report(@challenge, @after).is_finished()

// This is said of the bread itself, and not of its report.
spec fn is_sound_loop(challenge: Challenge, made: Shape) -> Bool {
  made.ends().gap_mm <= 5
    and made.ends().kink_degrees <= 3
    and collisions.is_clear_of_itself(made)
    and (challenge != :frame or collisions.is_clear_of(made, Prop.picture.solids()))
}

// Returns none unless these cuts, in this order, are a way to close the loaf.
pub fn Way.of(challenge: Challenge, before: Loaf, cuts: [Cut]) -> Way? {
  claim (result is not none)
    == (1 <= cuts.size <= 4
      and (every cut in cuts { cut.twist != 0 })
      and before.extended(cuts) is some(made)
      and Report(challenge, made).ends.are_closed()
      and Report(challenge, made).collisions.is_empty())
  claim if result is some(way) {
    way.challenge == challenge and way.before == before and way.cuts == cuts
  }

  if not (1 <= cuts.size <= most_cuts) or cuts.any(cut => cut.twist == 0) { return none }
  after = try before.extended(cuts)
  report = Report(challenge, after)
  if not report.ends.are_closed() or not report.collisions.is_empty() { return none }
  Way { challenge, before, cuts, after, fills_order: report.is_finished() }
}

// Every piece up to the first new cut stays exactly where it was, and so does the start of the
// tail.
pub proof fn moves_no_bread_before_its_first_cut(way: Way) {
  claim every piece in 0..=way.before.cuts.size {
    identical(
      Shape(way.after, way.challenge.start()).poses[piece],
      Shape(way.before, way.challenge.start()).poses[piece],
    )
  }
}
