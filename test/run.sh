#!/bin/sh
# Tests the output and exit codes of the built program, $PROGRAM. It runs in an empty folder.
set -eu

# Runs a command, saves what it prints in the files out and err, and checks its exit code.
expect_exit() {
  expected_code=$1
  shift
  code=0
  "$@" > out 2> err || code=$?
  if [ "$code" != "$expected_code" ]; then
    echo "$*: expected exit code $expected_code, but got $code: $(cat err)"
    exit 1
  fi
}

expect_text() {
  grep -qF -- "$2" "$1" || { echo "expected '$2' in $1, but got: $(cat "$1")"; exit 1; }
}

echo 'a1b' > patterns
echo 'ta-ble' > words
expect_exit 0 "$PROGRAM" patterns words
expect_text out '1 of 1 word hyphenated correctly'

echo 'crab' >> words
expect_exit 1 "$PROGRAM" patterns words
expect_text out 'words:2: crab  at cra|b, 1 from a1b (patterns:1)'

# Runs a command that can write only one block to a file, as if the disk then filled up.
with_little_room() (
  trap '' XFSZ
  ulimit -f 1
  exec "$@"
)

yes crab | head -n 100 > many
expect_exit 3 with_little_room "$PROGRAM" patterns many
expect_text err "the report couldn't be written"

# A repaired file that doesn't fit leaves nothing behind, not even under a hidden name.
yes '% a comment' | head -n 1000 > commented
mkdir saved
expect_exit 3 with_little_room "$PROGRAM" commented words --repair saved/new
expect_text err "hyphaudit: saved/new: couldn't be written"
[ ! -s out ]
[ -z "$(ls -A saved)" ]

ln -s saved/target broken_link
for name in patterns saved broken_link /dev/null; do
  expect_exit 2 with_little_room "$PROGRAM" commented words --repair "$name"
  expect_text err "hyphaudit: $name: already exists"
done
[ -z "$(ls -A saved)" ]
[ "$(cat patterns)" = a1b ]

expect_exit 2 "$PROGRAM" patterns missing
expect_text err 'no such file or folder'

: > 'lost list'
expect_exit 2 "$PROGRAM" patterns './lost list'
expect_text err 'hyphaudit: ./lost list: the word list has no words'

expect_exit 0 "$PROGRAM" --help
expect_text out usage
