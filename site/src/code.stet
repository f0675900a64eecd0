// A loaf as a line of text, to save or to put in a link. "frame_15.45.6_35.-45.6" names a
// challenge, and then gives each cut's place, its slant in degrees and its twist.
import ./bench { Bench }
import ./challenge { Challenge }
import ./loaf { Centimeters, Cut, Loaf, Notches, Slant }

pub fn write(challenge: Challenge, loaf: Loaf) -> Text {
  cuts = loaf.cuts.map(cut => "_{cut.at}.{cut.slant.degrees}.{cut.twist}").join("")
  "{challenge.name}{cuts}"
}

// The text may come from anyone, so this returns none unless every cut is one that could be made.
pub fn read(text: Str) -> Bench? {
  parts = text.split('_').list()
  challenge = try Challenge.from_name(try parts.first())
  var cuts = List<Cut>()
  for part in parts[1..] { cuts.push(try read_cut(part)) }

  if Bench.with_cuts(challenge, cuts) is some(bench) { return bench }
  Bench.with_cuts(challenge, cuts.map(cut => eased(cut, cuts)))
}

// The knife once let a 30° cut come 2 cm from a 45° one that leans the same way, which is too
// close. So that a loaf from then isn't lost, such a cut is moved 1 cm further away.
fn eased(cut: Cut, cuts: [Cut]) -> Cut {
  steeper = match cut.slant {
    :left30 => Slant.left45
    :right30 => Slant.right45
    else => return cut
  }

  near = cuts.first_where(other => other.slant == steeper and (other.at - cut.at).abs() == 2)
    else return cut
  at = Centimeters.of(if cut.at > near.at { cut.at + 1 } else { cut.at - 1 }) else return cut
  Cut { ..cut, at }
}

// Writes each loaf as it would be written today, and only once. What can't be read is left as it
// is.
pub fn tidied(texts: [Text]) -> List<Text> {
  var tidy = List<Text>()
  for text in texts {
    today: Text = if read(text) is some(bench) { write(bench.challenge, bench.loaf) } else { text }
    if not tidy.has(today) { tidy.push(today) }
  }

  tidy
}

fn read_cut(text: Str) -> Cut? {
  [at, slant, twist] = text.split('.').list() else return none
  degrees = try slant.to_int()
  Cut {
    at: try Centimeters.of(try at.to_int()),
    slant: try Slant.all.first_where(each_slant => each_slant.degrees == degrees),
    twist: try Notches.of(try twist.to_int()),
  }
}
