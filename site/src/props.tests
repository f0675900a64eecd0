fn holds(prop: Prop, x: F64, y: F64, z: F64) -> Bool {
  speck = Solid([point(x, y, z)])
  prop.solids().any(part => part.overlaps(speck))
}

test "the picture is solid for 24 cm by 14 cm, and 6 mm deep" {
  (x, y, z) = (each(-1.0, 1.0), each(-1.0, 1.0), each(-1.0, 1.0))
  expect holds(:picture, x * 11.99, y * 6.99, z * 0.29)
  expect not holds(:picture, x * 12.01, 0.0, 0.0)
  expect not holds(:picture, 0.0, y * 7.01, 0.0)
  expect not holds(:picture, 0.0, 0.0, z * 0.31)
}

// There's a height in each part of the stack, with the glass's radius there.
test "the bottle is solid out to its glass, all the way up and all around" (degrees: u16) {
  (height, radius) = each(
    (0.1, 3.8),
    (18.9, 3.8),
    (19.75, 3.725),
    (21.25, 3.425),
    (22.75, 2.8),
    (24.25, 2.05),
    (25.75, 1.575),
    (33.9, 1.35),
  )

  (x, z) = (F64(degrees).to_radians().cos(), F64(degrees).to_radians().sin())
  expect holds(:bottle, x * (radius - 0.04), height, z * (radius - 0.04))
  expect not holds(:bottle, x * (radius + 0.01), height, z * (radius + 0.01))
}

expect not holds(:bottle, 0.0, -0.1, 0.0) and not holds(:bottle, 0.0, 34.1, 0.0)
