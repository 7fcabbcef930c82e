// Takes a trail file apart into lines, so that a test can change one and read the file again.

pub fn lines_of(file: Str) -> List<Text> { file.lines().map(line => "{line}") }

// Returns the file that the lines make, with this text in place of the one at `at`.
pub fn file_with(lines: [Text], at: Size, text: Str) -> Text {
  var changed = copy lines
  changed[at] = text
  changed.join("\n")
}
