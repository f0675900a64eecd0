// A finished piece, fit for the shop window.
import ./bench { Bench }
import ./body
import ./challenge { Challenge }
import ./code
import ./collisions
import ./knot
import ./loaf { Loaf }
import ./props { Prop }
import ./report { Report }
import ./shape { Shape }

pub type Exhibit { pub readonly bench: Bench }
  // Whether it comes from the bench, from storage or from a link, it meets all of its goals.
  claim Report(@bench.challenge, @bench.loaf).is_finished()
  claim is_fit_to_show(@bench.challenge, Shape(@bench.loaf, @bench.challenge.start()))

// What the baker would complain of, said of the bread itself and not of its report.
spec fn is_fit_to_show(challenge: Challenge, made: Shape) -> Bool {
  is_closed = made.ends().gap_mm <= 5 and made.ends().kink_degrees <= 3
  collisions.is_clear_of_itself(made) and match challenge {
    :frame => is_closed and collisions.is_clear_of(made, Prop.picture.solids())
    :spiral => collisions.is_clear_of(made, Prop.bottle.solids())
      and every piece in 0..made.poses.size { body.lowest(made, piece) >= 0.0 }
    :knot => is_closed and knot.is_knotted(made.joints())
    :free => true
  }
}

pub fn Exhibit.of(bench: Bench) -> Exhibit? {
  claim (result is not none) == Report(bench.challenge, bench.loaf).is_finished()
  claim if result is some(exhibit) { exhibit.bench == bench }

  if Report(bench.challenge, bench.loaf).is_finished() { Exhibit { bench } } else { none }
}

pub fn Exhibit.read(text: Str) -> Exhibit? { Exhibit.of(try code.read(text)) }

pub fn Exhibit.challenge(self) -> Challenge { @bench.challenge }
pub fn Exhibit.loaf(self) -> read Loaf { @bench.loaf }
pub fn Exhibit.code(self) -> Text { code.write(@bench.challenge, @bench.loaf) }
