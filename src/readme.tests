import server/scenarios { run_command, write_file }
import ./main { with_trail }

const readme: [u8] = embed "../README.md"
const hill: [u8] = embed "../examples/hill.trail"
const navarra: [u8] = embed "../examples/navarra.trail"

// Says whether README.md has this text as a block of its own, set in by four spaces.
fn is_shown(text: Str) -> Bool {
  block = text.lines().map(line => if line.is_empty() { "" } else { "    {line}" }).join("\n")
  readme.contains("\n\n{block}\n\n")
}

test "the README shows the first trail as its file has it, and the card that it prints"
    with scenarios {
  expect is_shown(hill.utf8_lossy())
  with_trail(hill.utf8_lossy(), () => {
    expect readme.contains("out/bothways cards examples/hill.trail --reverse\n")
    expect is_shown(run_command("cards t --reverse").stdout)
  })
}

test "each command in the README runs" with scenarios {
  text = readme.utf8_lossy()
  commands = text.lines().filter_map(line => line.strip_prefix("    out/bothways "))
  expect not commands.is_empty()
  with_trail("", () => {
    write_file("examples/hill.trail", hill)
    write_file("examples/navarra.trail", navarra)
    for command in commands { expect run_command(command).exit_code == 0 }
  })
}
