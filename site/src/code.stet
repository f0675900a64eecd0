// A loaf as a line of text, to save or to put in a link. "frame_15.45.6_35.-45.6" names a
// challenge, and then gives each cut's place, its slant in degrees and its twist.
import ./bench { Bench }
import ./challenge { Challenge }
import ./loaf { Centimeters, Cut, Loaf, Notches, Slant }

pub fn write(challenge: Challenge, loaf: Loaf) -> Text {
  cuts = loaf.cuts.map(cut => "_{cut.at}.{cut.slant.degrees}.{cut.twist}").join("")
  "{challenge.name}{cuts}"
}

// The text may come from anyone, so this returns none unless every cut is one that could be made.
pub fn read(text: Str) -> Bench? {
  parts = text.split('_').list()
  challenge = try Challenge.from_name(try parts.first())
  var cuts = List<Cut>()
  for part in parts[1..] { cuts.push(try read_cut(part)) }

  Bench.with_cuts(challenge, cuts)
}

fn read_cut(text: Str) -> Cut? {
  [at, slant, twist] = text.split('.').list() else return none
  degrees = try slant.to_int()
  Cut {
    at: try Centimeters.of(try at.to_int()),
    slant: try Slant.all.first_where(each_slant => each_slant.degrees == degrees),
    twist: try Notches.of(try twist.to_int()),
  }
}
