#!/bin/sh
# Runs the built editor, $PROGRAM, on real files. It starts in an empty folder.
set -eu

fail() { echo "$1"; exit 1; }
expect_text() { grep -qF -- "$2" "$1" || fail "expected '$2' in $1, but got: $(cat "$1")"; }

printf 'one\ntwo\n' > notes
printf 'append three\nprint\n' | "$PROGRAM" notes > out
expect_text out '   3  three'

# Opening a named pipe would wait forever.
mkfifo pipe
if "$PROGRAM" pipe < /dev/null 2> err; then fail "a named pipe was opened"; fi

# A save keeps the file's mode, a link to it, and bytes that aren't UTF-8.
mkdir real
printf 'a\377\r\n' > real/latin
chmod 640 real/latin
ln -s real/latin link
printf 'append b\nsave\n' | "$PROGRAM" link > out
printf 'a\377\r\nb\r\n' | cmp - real/latin
[ -L link ] || fail "the link was replaced"
[ "$(stat -c %a real/latin)" = 640 ] || fail "the mode changed"

# A session that began through the link is found by the file's own name.
printf 'append c\n' | "$PROGRAM" link > out
"$PROGRAM" real/latin < /dev/null > out
expect_text out 'safe to resume'
