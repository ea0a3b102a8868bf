#!/bin/sh
# Tests the output and exit codes of the built program, $PROGRAM. It runs in an empty folder.
set -eu

# Runs a command, saves what it prints in the files out and err, and checks its exit code.
expect_exit() {
  expected_code=$1
  shift
  code=0
  "$@" > out 2> err || code=$?
  if [ "$code" != "$expected_code" ]; then
    echo "$*: expected exit code $expected_code, but got $code: $(cat err)"
    exit 1
  fi
}

expect_text() {
  grep -qF -- "$2" "$1" || { echo "expected '$2' in $1, but got: $(cat "$1")"; exit 1; }
}

printf 'rack east holds e1 e2\npiece a size 1 needs 1 on e1 e2\n' > map
expect_exit 0 "$PROGRAM" map
expect_text out 'map: 2 disks in 1 rack'

# These names end in two Latin-1 letters, which aren't UTF-8.
acute=$(printf 'caf\351')
grave=$(printf 'caf\350')
printf 'rack east holds e1 e2\npiece a size 1 needs 1 on e1\n' > "$acute"
cp map "$grave"
expect_exit 0 "$PROGRAM" "$acute" "$grave"
expect_text out "$(printf 'Better: caf\357\277\275 (2), with')"

if [ -w /dev/full ]; then
  expect_exit 3 sh -c '"$PROGRAM" map > /dev/full'
  expect_text err 'the output is incomplete'
fi

echo 'rack west' >> map
expect_exit 1 "$PROGRAM" map
expect_text err 'map:3: expected'

expect_exit 2 "$PROGRAM" missing
expect_text err 'no such file or folder'

expect_exit 0 "$PROGRAM" --help
expect_text out usage
expect_text out --one-in
