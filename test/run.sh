#!/bin/sh
# Tests the output and exit codes of the built program, $PROGRAM. It runs in an empty folder.
set -eu

# Runs a command, saves what it prints in the files out and err, and checks its exit code.
expect_exit() {
  expected_code=$1
  shift
  code=0
  "$@" > out 2> err || code=$?
  if [ "$code" != "$expected_code" ]; then
    echo "$*: expected exit code $expected_code, but got $code: $(cat err)"
    exit 1
  fi
}

expect_text() {
  grep -qF -- "$2" "$1" || { echo "expected '$2' in $1, but got: $(cat "$1")"; exit 1; }
}

mkdir -p docs/guide
echo '# Project' > README.md
echo '[a](../../README.md#project) [b](../linked.md#project)' > docs/guide/setup.md
ln -s ../README.md docs/linked.md
ln -s .. docs/guide/circle

# Reading a named pipe would hang, and a name needn't be UTF-8.
mkfifo docs/pipe.md
echo '[a](caf%E9.md#menu) [b](guide/circle/guide/setup.md)' > docs/index.md
echo '# Menu' > "docs/$(printf 'caf\351').md"

expect_exit 0 "$PROGRAM" docs
expect_text err 'checked 4 pages, found 0 broken links'

echo 'See [this](zebra.md).' >> docs/index.md
echo 'docs/index.md:2:5: no such file: zebra.md' > expected
expect_exit 1 "$PROGRAM" docs
diff expected out

expect_exit 2 "$PROGRAM" missing
expect_text err 'no such file or folder'

# A page behind a symbolic link that can't be followed hasn't been checked.
ln -s loop.md docs/loop.md
expect_exit 2 "$PROGRAM" docs
expect_text err "can't read docs/loop.md"
diff expected out

# A report that couldn't be written isn't lost in silence.
if [ -c /dev/full ]; then
  expect_exit 2 sh -c '"$PROGRAM" docs > /dev/full'
  expect_text err "can't write the report"
fi
