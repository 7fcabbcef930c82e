// Writes distances. Nothing is rounded, so the figures on a card add up.
import ./route { Totals }

// Always has three decimals, as in "12.050", so that a column of them lines up.
pub fn kilometers(meters: Int) -> Text { "{meters / 1000}.{(meters % 1000).zero_pad(3)}" }

pub fn distance(meters: Int) -> Text {
  if meters < 1000 { return "{meters} m" }
  var number = kilometers(meters)
  while number.ends_with("0") { _ = number.pop() }
  "{number.trim_suffix(".")} km"
}

spec fn height(word: [u8], meters: Int) -> [u8] {
  if meters > 0 { ", " + word + " " + signed_decimal(meters) + " m" } else { "" }
}

// As in "1.2 km, up 70 m, down 5 m".
pub fn summary(totals: Totals) -> Text {
  claim result
    == distance(totals.meters) + height("up", totals.climb) + height("down", totals.descent)

  var text = distance(totals.meters)
  if totals.climb > 0 { text.add(", up {totals.climb} m") }
  if totals.descent > 0 { text.add(", down {totals.descent} m") }
  text
}

expect [999, 1000, 1001, 1050, 20_000].map(meters => distance(meters))
  == ["999 m", "1 km", "1.001 km", "1.05 km", "20 km"]
