import ./helpers { Step, loaf_from, loaf_of }

expect write(:frame, loaf_of(100, [(15, 45, 6), (35, -30, 11)])) == "frame_15.45.6_35.-30.11"

test "a loaf reads back as it was written" (steps: List<Step>) {
  made = loaf_from(steps)
  bench = read(write(:free, made)) else panic("it should be read")
  expect bench.challenge == :free and bench.loaf == made
}

test "text that breaks a rule isn't read" {
  text = each(
    "",
    "cake",
    "frame_",
    "frame_15.45",
    "frame_15.45.12",
    "frame_15.45.1.5",
    "frame_15.40.6",
    "frame_120.45.6",
    "frame_15.45.6_16.-45.6",
    "free_20.45.6_22.30.3",
    "free_20.45.6_22.30.0",
    "free_20.-30.3_22.-45.6_60.-30.1",
    "free_20.45.6_22.30.0_24.15.3",
    "free_20.45.6_21.30.3",
    "free_20.45.6_22.-30.3",
    "free_20.45.6_22.30.3_23.30.3",
    "free_20.45.6_20.45.6",
    "frame_99999999999999999999.45.6",
  )

  expect read(text) is none
}

expect tidied(["free_40.45.1", "cake", "free_040.+45.1"]) == ["free_40.45.1", "cake"]

// Stet damages this sample, which has both slants, a corner, and two cuts that only just fit.
test "a link's text is read, and no damage to it panics" {
  expect read("knot_9.-45.6_23.45.8_48.45.0_51.30.11")?.loaf.cuts.size == 4
}

test "opposite slants of 15° and 60° can be 6 cm apart, and no nearer" {
  var bench = read("free_50.15.6_57.-60.6") else panic("it should be read")
  bench.select(1)
  bench.slide_to(50)
  expect write(:free, bench.loaf) == "free_50.15.6_56.-60.6"
  expect read("free_50.15.6_56.-60.6")?.loaf == bench.loaf
  expect read(each("free_50.15.6_55.-60.6", "free_50.45.6_52.30.6")) is none
}
