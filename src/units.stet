// Writes the program's centimetres and seconds as a pilot reads them.

// Rounds down, so that the pilot is never shown height that they don't have.
pub fn metres(centimetres: Int) -> Text { "{centimetres.floor_div(100).with_commas()} m" }

// Writes cm/s as m/s, to the nearest tenth.
pub fn rate(per_second: Int) -> Text {
  tenths = (per_second.abs() + 5) / 10
  "{if per_second < 0 and tenths > 0 { "-" } else { "" }}{tenths / 10}.{tenths % 10}"
}

pub fn signed_rate(per_second: Int) -> Text {
  text = rate(per_second)
  if text.starts_with("-") { text } else { "+{text}" }
}

// Writes centimetres as metres, or cm/s as m/s, with a sign and no rounding.
pub fn exact(hundredths: Int) -> Text {
  "{if hundredths < 0 { "-" } else { "+" }}{hundredths.abs() / 100}.{(hundredths.abs() % 100).zero_pad(2)}"
}

pub fn clock(seconds: Int) -> Text { "{seconds / 60}:{(seconds % 60).zero_pad(2)}" }

expect [metres(123_499), metres(99)] == ["1,234 m", "0 m"]
expect [rate(246), rate(-4), rate(-60)] == ["2.5", "0.0", "-0.6"]
expect [signed_rate(80), signed_rate(-100)] == ["+0.8", "-1.0"]
expect [clock(5), clock(4210)] == ["0:05", "70:10"]

test "a rate is shown to the nearest tenth" (per_second: i16) {
  shown = rate(per_second).to_float() else panic("it's a number")
  expect ((shown * 100.0).round() - F64(per_second)).abs() <= 5.0
}
