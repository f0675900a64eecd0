import ./helpers { Step, loaf_from, loaf_of }

expect write(:frame, loaf_of(100, [(15, 45, 6), (35, -30, 11)])) == "frame_15.45.6_35.-30.11"

test "a loaf reads back as it was written" (steps: List<Step>) {
  made = loaf_from(steps)
  bench = read(write(:free, made)) else panic("it should be read")
  expect bench.challenge == :free and bench.loaf == made
}

test "text that breaks a rule isn't read" {
  text = each(
    "",
    "cake",
    "frame_",
    "frame_15.45",
    "frame_15.45.12",
    "frame_15.45.1.5",
    "frame_15.40.6",
    "frame_120.45.6",
    "frame_15.45.6_16.-45.6",
    "frame_99999999999999999999.45.6",
  )

  expect read(text) is none
}

test "an older loaf's 30° cut is moved away from a 45° one that's too close" {
  expect tidied(["free_20.45.6_22.30.3"]) == ["free_20.45.6_23.30.3"]
  expect tidied(["free_20.-30.3_22.-45.6_60.-30.1"]) == ["free_19.-30.3_22.-45.6_60.-30.1"]

  // These never fitted, or have no room to move.
  expect read(each("free_20.45.6_21.30.3", "free_20.45.6_22.-30.3", "free_20.45.0_22.30.0_23.30.0"))
    is none
}

expect tidied(["free_40.45.1", "cake", "free_040.+45.1"]) == ["free_40.45.1", "cake"]

test "an older loaf isn't lost for want of room for an untwisted cut" {
  expect tidied(["free_20.45.6_22.30.0_24.15.3"]) == ["free_20.45.6_24.15.3"]
}
