// Reads and writes distances. Nothing is rounded, so the figures on a card add up.
import ./route { Totals }

// The most that a walker will go in a day. It's typed in kilometers, as in "22.5".
pub data DayLimit { meters: Int } where meters > 0

pub DayLimit is Shown {
  fn text(self) -> Text { kilometers(@meters) }
}

pub DayLimit is FromText {
  misfit = "must be kilometers above 0, with three decimals at most, such as 22.5"

  fn read(text: Str) -> DayLimit? {
    (whole, after_point) = text.cut('.')
    decimals = after_point else "0"
    if not is_digits(whole) or not is_digits(decimals) or decimals.size > 3 { return none }

    // Every trail's length fits in an Int, so any larger limit gives the same plan as that one.
    meters = "{whole}{decimals.pad_end(3, '0')}".parse_digits(10) else Int.max_value()
    if meters > 0 { DayLimit { meters } } else { none }
  }
}

fn is_digits(text: Str) -> Bool {
  not text.is_empty() and text.bytes.all(byte => byte.is_digit())
}

// Always has three decimals, as in "12.050", so that a column of them lines up.
pub fn kilometers(meters: Int) -> Text { "{meters / 1000}.{(meters % 1000).zero_pad(3)}" }

pub fn distance(meters: Int) -> Text {
  if meters < 1000 { return "{meters} m" }
  var number = kilometers(meters)
  while number.ends_with("0") { _ = number.pop() }
  "{number.trim_suffix(".")} km"
}

spec fn height(word: [u8], meters: Int) -> [u8] {
  if meters > 0 { ", " + word + " " + signed_decimal(meters) + " m" } else { "" }
}

// As in "1.2 km, up 70 m, down 5 m".
pub fn summary(totals: Totals) -> Text {
  claim result
    == distance(totals.meters) + height("up", totals.climb) + height("down", totals.descent)

  var text = distance(totals.meters)
  if totals.climb > 0 { text.add(", up {totals.climb} m") }
  if totals.descent > 0 { text.add(", down {totals.descent} m") }
  text
}

expect [999, 1000, 1001, 1050, 20_000].map(meters => distance(meters))
  == ["999 m", "1 km", "1.001 km", "1.05 km", "20 km"]

test "a limit is read to the meter" {
  expect ["25", "22.5", "0.001", "08.070", "1.005"].map(text => DayLimit.read(text)?.meters)
    == [25_000, 22_500, 1, 8070, 1005]
}
