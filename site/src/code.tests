import ./helpers { Step, loaf_from, loaf_of }

expect write(:frame, loaf_of(100, [(15, 45, 6), (35, -30, 11)])) == "frame_15.45.6_35.-30.11"

test "a loaf reads back as it was written" (steps: List<Step>) {
  made = loaf_from(steps)
  bench = read(write(:free, made)) else panic("it should be read")
  expect bench.challenge == :free and bench.loaf == made
}

test "text that breaks a rule isn't read" {
  text = each(
    "",
    "cake",
    "frame_",
    "frame_15.45",
    "frame_15.45.12",
    "frame_15.45.1.5",
    "frame_15.40.6",
    "frame_120.45.6",
    "frame_15.45.6_16.-45.6",
    "frame_99999999999999999999.45.6",
  )

  expect read(text) is none
}
