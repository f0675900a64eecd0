import random
import ./helpers { Step, loaf_from, loaf_of }

expect write(:frame, loaf_of(100, [(15, 45, 6), (35, -30, 11)])) == "frame_15.45.6_35.-30.11"

test "a loaf reads back as it was written" (steps: List<Step>) {
  made = loaf_from(steps)
  bench = read(write(:free, made)) else panic("it should be read")
  expect bench.challenge == :free and bench.loaf == made
}

test "text that breaks a rule isn't read" {
  text = each(
    "",
    "cake",
    "frame_",
    "frame_15.45",
    "frame_15.45.12",
    "frame_15.45.1.5",
    "frame_15.40.6",
    "frame_120.45.6",
    "frame_15.45.6_16.-45.6",
    "frame_99999999999999999999.45.6",
  )

  expect read(text) is none
}

test "an older loaf's 30° cut is moved away from a 45° one that's too close" {
  expect tidied(["free_20.45.6_22.30.3"]) == ["free_20.45.6_23.30.3"]
  expect tidied(["free_20.-30.3_22.-45.6_60.-30.1"]) == ["free_19.-30.3_22.-45.6_60.-30.1"]

  // These never fitted, or have no room to move.
  expect read(each("free_20.45.6_21.30.3", "free_20.45.6_22.-30.3", "free_20.45.6_22.30.3_23.30.3"))
    is none
}

expect tidied(["free_40.45.1", "cake", "free_040.+45.1"]) == ["free_40.45.1", "cake"]

test "an older loaf isn't lost for want of room for an untwisted cut" {
  expect tidied(["free_20.45.6_22.30.0_24.15.3"]) == ["free_20.45.6_24.15.3"]
}

// The knife's old rule, with its reaches in whole millimeters.
fn once_fitted(earlier: Cut, later: Cut) -> Bool {
  reaches = [-44, -25, -15, -7, 7, 15, 25, 44]
  (later.at - earlier.at) * 10 - (reaches[Int(later.slant)] - reaches[Int(earlier.slant)]).abs()
    >= 10
}

// The cuts are as close as they could be, and half of them are twisted.
fn older_cuts(edit rng: random.Rng) -> List<Cut> {
  var cuts: List<Cut> = [Cut { at: 20, slant: :right45, twist: 6 }]
  for _ in 0..6 {
    slant = [Slant.right45, :right30, :right15, :left30, :left45][rng.below(5)]
    var cut = Cut { at: cuts[cuts.size - 1].at, slant, twist: rng.below(2) * (1 + rng.below(11)) }
    while not once_fitted(cuts[cuts.size - 1], cut) { cut.at += 1 }

    cuts.push(cut)
  }

  cuts
}

test "an older loaf keeps its very shape, unless two of its corners are too close" {
  var rng = random.new(1), crowded = 0
  for _ in 0..2000 {
    cuts = older_cuts(edit rng)
    corners = cuts.filter(cut => cut.twist != 0)
    if Loaf.with_cuts(150, corners) is none { continue }
    if Loaf.with_cuts(150, cuts) is none { crowded += 1 }
    found = read("free_{cuts.map(write_cut).join("_")}")
    expect found.map(bench => bench.loaf.cuts.filter(cut => cut.twist != 0)) == corners
  }

  expect crowded >= 500
}

// Stet damages this sample, which has both slants, a corner, and an older pair of cuts.
test "a link's text is read, and no damage to it panics" {
  expect read("knot_9.-45.6_23.45.8_49.45.0_51.30.11")?.loaf.cuts.size == 4
}
