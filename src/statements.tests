test "each kind of line is read" {
  expect parse(each("", " \t", "  # a comment")) is none
  expect parse("trail Camino  Francés ") == :trail("Camino Francés")
  expect parse("place\tZubiri") == :place("Zubiri")
  expect parse("\u{c}place Zubiri\r") == :place("Zubiri")
  expect parse("junction") == :junction("")
  expect parse("  side 360") == :side(0)
  expect parse("  beds ") == :beds
  expect parse("landmark 30 m, left, a cross, in stone")
    == :landmark(Landmark { name: "a cross, in stone", at: 30, side: :left })
  expect parse("landmark 0m,here,a gate")
    == :landmark(Landmark { name: "a gate", at: 0, side: none })
}

test "a walk's details come in any order, and only its bearing is required" {
  expect parse("walk 900 m, bearing 90")
    == :walk(Walk { meters: 900, climb: 0, descent: 0, leaving: 90, arriving: 90, way: "" })
  expect parse("walk 900 m, down 5 m, bearing 90 to 0, up 70 m, on Calle Mayor, Burguete")
    == :walk(Walk {
      meters: 900,
      climb: 70,
      descent: 5,
      leaving: 90,
      arriving: 0,
      way: "Calle Mayor, Burguete",
    })
}

table BadLine     | line: Str                               | message: Str {
  keyword         | "wlak 5 m"                              | `a line can't begin with "wlak"`
  control         | "place A\u{1b}[2J"                      | "the line has a control character in it"
  no_name         | "place"                                 | `"place" needs a name`
  thousands_comma | "walk 1,200 m, bearing 0"               | `expected whole meters, such as "1200 m", but found "1"`
  thousands_point | "walk 1.200 m"                          | `expected whole meters, such as "1200 m", but found "1.200 m"`
  kilometers      | "walk 2 km"                             | `expected whole meters, such as "1200 m", but found "2 km"`
  negative        | "walk 5 m, up -2 m"                     | `expected whole meters, such as "1200 m", but found "-2 m"`
  no_length       | "walk 0 m, bearing 0"                   | "a walk has to be at least 1 m long"
  no_bearing      | "walk 5 m, up 1 m"                      | "a walk needs a bearing"
  wide_bearing    | "walk 5 m, bearing 0 to 361"            | `expected a bearing from 0 to 360, but found "361"`
  repeated        | "walk 5 m, up 1 m, up 2 m"              | `"up" is given twice`
  detail          | "walk 5 m, climb 1 m"                   | `expected bearing, up, down or on, but found "climb 1 m"`
  late_climb      | "walk 5 m, bearing 0, on N-135, up 2 m" | `"up" has to come before "on"`
  late_side       | "place A, side 30"                      | `"side" has to begin a line of its own`
  counted_beds    | "beds 40"                               | `expected nothing after "beds", but found "40"`
  no_side         | "landmark 5 m, a cross"                 | `expected left, right or here, but found "a cross"`
  no_landmark     | "landmark 5 m, left"                    | `"landmark" needs a name`
}

test "a bad line is refused, with the reason" {
  bad = each(BadLine.all)
  expect parse(bad.line) fails Mistake { message: bad.message }
}

test "none of a walk's details can be given twice" {
  (word, value) = each(("bearing", "5"), ("up", "5 m"), ("down", "5 m"))
  expect parse("walk 5 m, bearing 0, up 1 m, down 1 m, {word} {value}") fails Mistake {
    message: "\"{word}\" is given twice",
  }
}

test "a climb, a side way or a landmark can't be lost in a name" {
  line = each(
    "walk 5 m, bearing 0, on the lane up 40 m",
    "walk 5 m, bearing 0, on the lane, Down 40 m",
    "walk 5 m, bearing 0, on the lane, landmark 2 m, left, a well",
    "junction the cross, side 30",
  )
  expect parse(line) fails Mistake { .. }
}

test "a name can have those words in it, and numbers too" {
  name = each("the riverside 2", "Upper 5", "Downs Road, N-135", "the side of km 12", "the way up")
  expect parse("walk 5 m, bearing 0, on {name}") is some(:walk(walk)) and walk.way == name
  expect parse("place {name}") == :place(name)
  expect parse("landmark 0 m, here, a spring, down 20 m") is some(:landmark(_))
}

test "a name can have beds in it in any other way" {
  name = each("the reed beds", "Beds", "Borda (reed beds)", "Borda, bedsits", "Borda (beds) turn")
  expect parse("place {name}") == :place(name)
  expect parse("junction {name}") == :junction(name)
  expect parse("landmark 0 m, left, a hostel (beds)") is some(:landmark(_))
}

test "a # is part of a name unless it stands between spaces or tabs, or ends the line after one" {
  name = each("marker #12", "C# minor", "gate#", "## 5", "#1")
  expect parse("junction {name}{each("", " #", "\t#\tnew # or old")}") == :junction(name)
  expect parse("place A\u{a0}# 5") == :place("A # 5")
  expect parse("place A #\u{a0}5") == :place("A # 5")
  expect parse(each("#12", " #a # b", "#")) is none
}
