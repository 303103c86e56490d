#!/bin/sh
# Abandons, recovers, merges and exports long sessions on a document of a million lines.
set -eu

seq -f 'line %.0f of a long document' 1000000 > large
seq -f 'change %.0f new' 1 5000 1000000 | "$PROGRAM" large > out
printf 'history 1\nresume 1\nsave\n' | "$PROGRAM" large > out

grep -q '200 edits: safe to resume' out
grep -q '^edit 200:' out
seq -f 'line %.0f of a long document' 1000000 | sed '1~5000s/.*/new/' | cmp - large

# Then each side changes 200 more lines, and they're merged.
sed '7~5000s/^/my /; 8~5000s/^/their /' large > expected
seq 7 5000 1000000 | sed 's/.*/change & my line & of a long document/' | "$PROGRAM" large > out
sed -i '8~5000s/^/their /' large
printf 'resume 1\nclashes\nmerge\nexport draft\n' | timeout 60 "$PROGRAM" large > out
grep -q '^  merge would find no clashes' out
grep -q '^merged: 1,000,000 lines' out
cmp expected draft

printf 'history 1\nresume 1\nsave\n' | "$PROGRAM" large > out
grep -q '201 edits: safe to resume' out
[ "$(sed '1,/^edit 201 (merge):/d' out | grep -c '^  [-+]')" = 400 ]
cmp expected large
