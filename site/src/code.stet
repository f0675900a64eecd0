// A loaf as a line of text, to save or to put in a link. "frame_15.45.6_35.-45.6" names a
// challenge, and then gives each cut's place, its slant in degrees and its twist.
import ./bench { Bench }
import ./challenge { Challenge }
import ./loaf { Centimeters, Cut, Loaf, Notches, Slant }

spec fn spelling(cut: Cut) -> [u8] {
  signed_decimal(cut.at)
    + ['.']
    + signed_decimal(cut.slant.degrees)
    + ['.']
    + signed_decimal(cut.twist)
}

spec fn spells(text: Str, challenge: Challenge, cuts: [Cut]) -> Bool {
  parts = text.bytes.parts('_')
  parts.size == cuts.size + 1
    and parts[0] == challenge.name.bytes
    and every i, cut in cuts { parts[i + 1] == spelling(cut) }
}

// Whether a part of a text gives this cut's three numbers, however they're spelled.
spec fn names(part: Str, cut: Cut) -> Bool {
  fields = part.split('.').list()
  fields.size == 3
    and fields[0].to_int() == cut.at
    and fields[1].to_int() == cut.slant.degrees
    and fields[2].to_int() == cut.twist
}

pub fn write(challenge: Challenge, loaf: Loaf) -> Text {
  claim spells(result, challenge, loaf.cuts)

  var text: Text = challenge.name
  for cut in loaf.cuts { text.add("_{write_cut(cut)}") }

  text
}

fn write_cut(cut: Cut) -> Text {
  claim result.bytes == spelling(cut) and not result.has('_')

  "{cut.at}.{cut.slant.degrees}.{cut.twist}"
}

// What's saved or sent is read back as the very same loaf.
pub proof fn reads_back(saved: Bench) {
  claim if read(write(saved.challenge, saved.loaf)) returns found {
    found is some(bench) and bench.challenge == saved.challenge and bench.loaf == saved.loaf
  }
}

// The text may come from anyone, so this returns none unless every cut is one that could be made.
pub fn read(text: Str) -> Bench? {
  claim every saved: Bench {
    if spells(text, saved.challenge, saved.loaf.cuts) {
      result is some(bench) and bench.challenge == saved.challenge and bench.loaf == saved.loaf
    }
  }

  // Whoever wrote the text, no cut is moved, added or left out.
  spec given = text.split('_').list()
  claim if result is some(bench) {
    bench.loaf.cuts.size == given.size - 1
      and (every i in 1..given.size {
        any cut in bench.loaf.cuts { names(given[i], cut) }
      })
      and (every cut in bench.loaf.cuts {
        any i in 1..given.size { names(given[i], cut) }
      })
  }

  parts = text.split('_').list()
  challenge = try Challenge.from_name(try parts.first())
  var cuts = List<Cut>()
  for part in parts[1..] { cuts.push(try read_cut(part)) }

  // A loaf that this page wrote has the same cuts again, so they fit.
  prove every saved: Bench {
    if spells(text, saved.challenge, saved.loaf.cuts) {
      challenge == saved.challenge and cuts == saved.loaf.cuts
    }
  }

  Bench.with_cuts(challenge, cuts)
}

// Writes each loaf as this page would, and only once. What can't be read is left as it is.
pub fn tidied(texts: [Text]) -> List<Text> {
  var tidy = List<Text>()
  for text in texts {
    spelled: Text = if read(text) is some(bench) {
      write(bench.challenge, bench.loaf)
    } else {
      text
    }

    if not tidy.has(spelled) { tidy.push(spelled) }
  }

  tidy
}

fn read_cut(text: Str) -> Cut? {
  claim every cut: Cut {
    if text.bytes == spelling(cut) { result == cut }
  }

  claim if result is some(cut) { names(text, cut) }

  [at, slant, twist] = text.split('.').list() else return none
  degrees = try slant.to_int()
  Cut {
    at: try Centimeters.of(try at.to_int()),
    slant: try Slant.all.first_where(each_slant => each_slant.degrees == degrees),
    twist: try Notches.of(try twist.to_int()),
  }
}
