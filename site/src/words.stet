// How cuts are put into words.
import ./loaf { Notches, Slant }

pub fn slant(of: Slant) -> Text {
  side = if of.degrees < 0 { "left" } else { "right" }
  "{of.degrees.abs()}° {side}"
}

pub fn twist(of: Notches) -> Text { Int(of).with_noun("notch", "notches") }

pub fn sum(lengths: [Int]) -> Text {
  if lengths is [whole] { return "One whole loaf, {whole} cm" }
  terms = lengths.map(length => "{length}").join(" + ")
  "{terms} = {lengths.sum()} cm"
}
