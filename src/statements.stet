// Reads one line of a trail file. The reader module decides whether the lines fit together.
import unicode
import ./compass { Bearing, Side }
import ./route { Landmark, Meters }

pub type Statement =
  | trail(Text)
  | place(Text)
  | junction(Text)
  | side(Bearing)
  | beds
  | walk(Walk)
  | landmark(Landmark)
  | alternative(Text)
  | from(Text)
  | to(Text)

pub data Walk {
  meters: Meters,
  climb: Meters,
  descent: Meters,
  leaving: Bearing,
  arriving: Bearing,
  way: Text,
}

// Something that's wrong with a trail file, in words for the volunteer who wrote it.
pub data Mistake { message: Text }

pub fn mistake(message: Str) -> Mistake { Mistake { message } }

// Returns none for a blank line or a comment.
pub fn parse(line: Str) -> Statement? {
  (content, comment) = cut_comment(line)
  if has_stray_break(content) or has_stray_break(comment) {
    fail mistake("the line has a stray line break in it: lines end with LF or CR LF")
  }

  text = unicode.words(content).join(" ")
  if text.is_empty() or text.starts_with("#") { return none }
  if text.chars.any(c => c.is_unsafe_to_print()) {
    fail mistake("the line has a control character in it")
  }

  (keyword, rest) = cut_at(text, ' ')
  match keyword {
    "trail" => :trail(parse_name(keyword, rest))
    "place" => :place(parse_junction(parse_name(keyword, rest)))
    "junction" => :junction(parse_junction(rest))
    "side" => :side(parse_bearing(rest))
    "beds" if rest.is_empty() => :beds
    "beds" => fail mistake("expected nothing after \"beds\", but found \"{rest}\"")
    "walk" => :walk(parse_walk(rest))
    "landmark" => :landmark(parse_landmark(rest))
    "alternative" => :alternative(parse_name(keyword, rest))
    "from" => :from(parse_name(keyword, rest))
    "to" => :to(parse_name(keyword, rest))
    else => fail mistake("a line can't begin with \"{keyword}\"")
  }
}

// Returns the text before the first "#" that stands by itself after a space or a tab, and the rest.
fn cut_comment(line: Str) -> (Str, Str) {
  for at in 1..line.size {
    if line[at] == '#'
        and line[at - 1] is ' ' | '\t'
        and line.get(at + 1) is none | some(' ' | '\t') {
      return (line[..at], line[at..])
    }
  }

  (line, "")
}

// It would count as a space, but an editor shows what follows it as a line of its own.
fn has_stray_break(text: Str) -> Bool { unicode.trim(text).chars.any(c => is_line_break(c)) }

fn is_line_break(c: Char) -> Bool { c is '\u{a}'..='\u{d}' | '\u{85}' | '\u{2028}' | '\u{2029}' }

// Returns the text before and after the first separator, trimmed.
fn cut_at(text: Str, separator: Ascii) -> (Str, Str) {
  (before, after) = text.cut(separator)
  (before.trim(), (after else "").trim())
}

fn parse_name(keyword: Str, text: Str) -> Text {
  if text.is_empty() { fail mistake("\"{keyword}\" needs a name") }
  text
}

// The unit is required, so that "1,200 m" can't be taken for 1.
fn parse_meters(text: Str) -> Meters {
  text.strip_suffix("m")?.trim().parse_digits(10)
    else fail mistake("expected whole meters, such as \"1200 m\", but found \"{text}\"")
}

fn parse_bearing(text: Str) -> Bearing {
  if text.parse_digits(10) is some(degrees) and degrees <= 360 { return degrees % 360 }
  fail mistake("expected a bearing from 0 to 360, but found \"{text}\"")
}

// Reads "90 to 135", or just "90" for a leg that ends on the bearing that it began on.
fn parse_bearings(text: Str) -> (Bearing, Bearing) {
  (first, last) = text.cut_text(" to ")
  (parse_bearing(first), parse_bearing(last else first))
}

// Reads "900 m, bearing 90 to 135, up 70 m, down 5 m, on the forest track".
fn parse_walk(text: Str) -> Walk {
  (distance, details) = cut_at(text, ',')
  meters = parse_meters(distance)
  if meters == 0 { fail mistake("a walk has to be at least 1 m long") }

  var rest = details, way = ""
  var bearings: (Bearing, Bearing)? = none, climb: Meters? = none, descent: Meters? = none
  while not rest.is_empty() {
    // A way's name takes the rest of the line, since it may have commas in it.
    if rest.strip_prefix("on ") is some(name) {
      way = parse_way(name)
      break
    }

    (detail, others) = cut_at(rest, ',')
    (word, value) = cut_at(detail, ' ')
    match word {
      "bearing" if bearings is none => bearings = parse_bearings(value)
      "up" if climb is none => climb = parse_meters(value)
      "down" if descent is none => descent = parse_meters(value)
      "bearing" | "up" | "down" => fail mistake("\"{word}\" is given twice")
      else => fail mistake("expected bearing, up, down or on, but found \"{detail}\"")
    }

    rest = others
  }

  (leaving, arriving) = bearings else fail mistake("a walk needs a bearing")
  Walk { meters, climb: climb else 0, descent: descent else 0, leaving, arriving, way }
}

// Beds that are written after the name would look real in the list, but no plan would find them.
fn parse_junction(name: Str) -> Text {
  packed = name.replace(" ", "").lower_ascii()
  if packed.ends_with("(beds)") or packed.ends_with(",beds") {
    fail mistake("\"beds\" goes on a line of its own")
  }

  apart_from("side", name)
}

fn parse_way(name: Str) -> Text {
  for keyword in ["up", "down", "bearing"] {
    if has_figure(name, keyword) { fail mistake("\"{keyword}\" has to come before \"on\"") }
  }

  apart_from("landmark", name)
}

// Returns the name, unless the kind of line that may follow it has been run into it.
fn apart_from(keyword: Str, name: Str) -> Text {
  if has_figure(name, keyword) { fail mistake("\"{keyword}\" has to begin a line of its own") }
  name
}

// A name takes the rest of its line, so a figure such as "up 40 m" that's written after it would be
// lost. This says whether the name has the keyword and then a number, in any case or punctuation.
fn has_figure(name: Str, keyword: Str) -> Bool {
  words = unicode
    .split_where(name, c => not (unicode.is_letter(c) or c.is_digit()))
    .filter(word => not word.is_empty())
    .map(word => word.lower_ascii())
  for index, word in words {
    rest = word.strip_prefix(keyword) else continue
    next = if rest.is_empty() { words.get(index + 1)?.get(0) } else { rest.get(0) }
    if next is some('0'..='9') { return true }
  }

  false
}

// Reads "300 m, left, the chapel".
fn parse_landmark(text: Str) -> Landmark {
  (distance, rest) = cut_at(text, ',')
  (position, name) = cut_at(rest, ',')
  at = parse_meters(distance)
  side: Side? = match position {
    "left" => :left
    "right" => :right
    "here" => none
    else => fail mistake("expected left, right or here, but found \"{position}\"")
  }

  Landmark { name: apart_from("landmark", parse_name("landmark", name)), at, side }
}
