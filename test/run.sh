#!/bin/sh
# Runs the built editor, $PROGRAM, on real files. It starts in an empty folder.
set -eu

fail() { echo "$1"; exit 1; }
expect_text() { grep -qF -- "$2" "$1" || fail "expected '$2' in $1, but got: $(cat "$1")"; }

printf 'one\ntwo\n' > notes
printf 'append three\nprint\n' | "$PROGRAM" notes > out
expect_text out '   3  three'

# Opening a named pipe would wait forever.
mkfifo pipe
if "$PROGRAM" pipe < /dev/null 2> err; then fail "a named pipe was opened"; fi

# A save keeps the file's mode, a link to it, and bytes that aren't UTF-8.
mkdir real
printf 'a\377\r\n' > real/latin
chmod 640 real/latin
ln -s real/latin link
printf 'append b\nsave\n' | "$PROGRAM" link > out
printf 'a\377\r\nb\r\n' | cmp - real/latin
[ -L link ] || fail "the link was replaced"
[ "$(stat -c %a real/latin)" = 640 ] || fail "the mode changed"

# A session that began through the link is found by the file's own name.
printf 'append c\n' | "$PROGRAM" link > out
"$PROGRAM" real/latin < /dev/null > out
expect_text out 'safe to resume'

# An export follows a link, keeps a file's mode, and gives a new one the mode of a new document.
umask 027
echo old > real/draft
chmod 604 real/draft
ln -s real/draft draft
ln -s real/fresh fresh
printf 'export draft\nexport fresh\n' | "$PROGRAM" link > out
echo save | "$PROGRAM" saved > out
for name in draft fresh; do
  cmp real/latin "real/$name"
  [ -L "$name" ] || fail "the link $name was replaced"
done
[ "$(stat -c %a real/draft)" = 604 ] || fail "the export changed the mode"
[ "$(stat -c %a real/fresh)" = "$(stat -c %a saved)" ] || fail "a new export has the wrong mode"

# A name may have any bytes, and nothing in it is expanded.
printf 'export a\377\033\nexport ~\nexport $HOME *\nexport -\n' | "$PROGRAM" notes > out
expect_text out 'exported 2 lines to a\xff\x1b'
for name in "$(printf 'a\377\033')" '~' '$HOME *' -; do cmp notes "./$name"; done

# Exporting to a hard link of the document leaves the document as it is.
ln notes hard
printf 'delete 1\nexport hard\n' | "$PROGRAM" notes > out
echo two | cmp - hard
printf 'one\ntwo\n' | cmp - notes

# Only a regular file is replaced, and never one that's reached as an open stream.
ln -s loop loop
for name in pipe real real/ . missing/ hard/ loop /dev/null /dev/stdout /proc/self/fd/1 'a\0b'; do
  if printf 'export %b\n' "$name" | "$PROGRAM" notes > out 2> err; then fail "exported to $name"; fi
  expect_text err 'jot: not exported: '
done
