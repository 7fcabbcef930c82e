#!/bin/sh
# Tests the output and exit codes of the built program, $PROGRAM. It runs in an empty folder.
set -e
set -u

# Runs a command, saves what it prints in the files out and err, and checks its exit code.
expect_exit() {
  expected_code=$1
  shift
  code=0
  "$@" > out 2> err || code=$?
  if [ "$code" != "$expected_code" ]; then
    echo "$*: expected exit code $expected_code, but got $code: $(cat err)"
    exit 1
  fi
}

expect_text() {
  grep -qF -- "$2" "$1" || { echo "expected '$2' in $1, but got: $(cat "$1")"; exit 1; }
}

cat > short.trail <<'END'
trail Short
place A
  walk 300 m, bearing 0, up 20 m
junction
  walk 900 m, bearing 90
place B
END

expect_exit 0 "$PROGRAM" cards short.trail
expect_text out 'turn right'
expect_text out '1.2 km, up 20 m'

expect_exit 0 "$PROGRAM" cards short.trail --reverse
expect_text out 'turn left'
expect_text out '1.2 km, down 20 m'

expect_exit 2 "$PROGRAM" cards missing
expect_text err 'no such file or folder'

expect_exit 0 "$PROGRAM" --help
expect_text out usage

# A full disk mustn't pass for complete output, from any command that the help lists or its own help.
commands=$(awk '$2 == "FILE" { print $1 }' out)
expect_text out 'cards FILE'

expect_lost_output() {
  expect_exit 3 sh -c '"$@" > /dev/full' sh "$PROGRAM" "$@"
  expect_text err 'the output is incomplete'
}

if [ -c /dev/full ]; then
  for command in $commands; do
    expect_lost_output "$command" short.trail
    expect_lost_output "$command" --help
    expect_lost_output help "$command"
  done

  for request in --help -h help; do expect_lost_output "$request"; done
fi
