import ./bench { Bench }
import ./code
import ./geometry { Point, Pose }
import ./loaf { Cut, Loaf, Notches, Slant }
import ./shape { Shape }

// The baker's finished knot.
pub const tied_knot = "knot_9.-45.6_23.45.8_38.-45.3_51.30.6_69.-45.6_83.45.8_98.-45.3_111.30.6_129.-45.6_143.45.8_158.-45.3_171.30.6"

// Only its tail collides, with its first piece. Its five ways to close have three cuts each, so
// they're quick to find.
pub const hook = "free_40.60.6_70.-60.6"

// One step in making a generated loaf: how far to go on, and how to cut there.
pub data Step { skip: Skip, slant: Slant, twist: Notches }
type Skip = Int where 1 <= it <= 20

// Makes those of the cuts that fit.
pub fn loaf_from(steps: [Step]) -> Loaf {
  var made = Loaf(150), at = 5
  for step in steps {
    at += step.skip
    if at > 150 { break }
    _ = made.add(Cut { at, slant: step.slant, twist: step.twist })
  }

  made
}

// Each cut is written as its place, its slant in degrees and its twist.
pub fn loaf_of(length: Int, cuts: [(Int, Int, Int)]) -> Loaf {
  Loaf.with_cuts(length, cuts.map(((at, degrees, twist)) => {
    slant = Slant.all.first_where(slant => slant.degrees == degrees) else panic("no such slant")
    Cut { at, slant, twist }
  })) else panic("the cuts don't fit")
}

pub fn shape_of(length: Int, cuts: [(Int, Int, Int)]) -> Shape {
  Shape(loaf_of(length, cuts), Pose.identity())
}

pub fn is_near(a: Point, b: Point) -> Bool { (a - b).length() < 1e-6 }

pub fn bench_of(text: Str) -> Bench { code.read(text) else panic("the cuts don't fit") }

// Cuts that are written as they are in a link, but with no challenge, and that needn't fit.
pub fn cuts_of(text: Str) -> List<Cut> {
  text.split('_').list().flat_map(part => bench_of("knot_{part}").loaf.cuts)
}
