#!/bin/sh
# Abandons and recovers a long session on a document of a million lines.
set -eu

seq -f 'line %.0f of a long document' 1000000 > large
seq -f 'change %.0f new' 1 5000 1000000 | "$PROGRAM" large > out
printf 'history 1\nresume 1\nsave\n' | "$PROGRAM" large > out

grep -q '200 edits: safe to resume' out
grep -q '^edit 200:' out
seq -f 'line %.0f of a long document' 1000000 | sed '1~5000s/.*/new/' | cmp - large
