// Red, green and blue, each from 0 to 255.
pub data Color { red: F64, green: F64, blue: F64 }
pub Color is vector

pub fn rgb(red: F64, green: F64, blue: F64) -> Color { Color { red, green, blue } }

pub fn Color.mix(self, other: Color, share: F64) -> Color { self + (other - self) * share }

pub fn Color.css(self) -> Text { "rgb({level(@red)} {level(@green)} {level(@blue)})" }

pub fn Color.sheer_css(self, opacity: F64) -> Text {
  "rgb({level(@red)} {level(@green)} {level(@blue)} / {opacity})"
}

fn level(value: F64) -> Int { value.to_int_clamped(0, 255) }
