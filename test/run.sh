#!/bin/sh
# Runs the built editor, $PROGRAM, on real files. It starts in an empty folder.
set -eu

fail() { echo "$1"; exit 1; }
expect_text() { grep -qF -- "$2" "$1" || fail "expected '$2' in $1, but got: $(cat "$1")"; }

printf 'one\ntwo\n' > notes
printf 'append three\nprint\n' | "$PROGRAM" notes > out
expect_text out '   3  three'

# Opening a named pipe would wait forever.
mkfifo pipe
if "$PROGRAM" pipe < /dev/null 2> err; then fail "a named pipe was opened"; fi
