# Reviews

## 2027-01-06, of f061efe
All of this was tried on the built program. Power cuts and disks that ignore case weren't tried.
Permissions were tried as root without its capabilities, on files that had been given to others.

These showed no bug:
- Exports to some 60 odd names: links, loops, pipes, devices, invalid UTF-8, 255 bytes, and many
  paths to the document. Also modes, umasks, a file size limit, and 40 kills and signals meanwhile.
- 2,000 random merges of distinct lines, with LF or CR LF, against a model of the merge ticket.
- A recovery file that's cut or damaged at each byte, and a folder, link or pipe in its place.
- Four editors that append, merge, export and save at once, 240 times in all. No line was lost.
- A hangup, Ctrl-C, Ctrl-D and other signals at a terminal, with the recovery file removed.
- Closed and full streams, the document as jot's own input or output, and moved or replaced folders.
- A million lines that were sorted, reversed or given CR LF. The offer took at most 8 seconds.

### Bugs, worst first
**1. A merge puts my change on another line, with no warning.** It takes a file of repeated values,
such as a column of readings, in which someone else has changed more than about 500 lines.

    python3 -c 'import random; random.seed(1); [print(random.randint(1, 6)) for _ in range(3000)]' > rolls
    echo 'change 1200 void' | jot rolls
    sed -i -e 1,600d -e '$a 6' rolls
    printf 'resume 1\nmerge\ndiff\nsave\n' | jot rolls

- Right: `void` on line 600, where `git merge-file` and `diff3` put it, or else a clash. The file
  only lost its first 600 lines and gained one, and the 2,400 around my change are untouched.
- Seen: `merge would find no clashes`, and `void` is saved on line 1395. So the line that I changed
  is back, and one that nobody changed is lost, against rule 9. The offer also shows the file as
  having lost some 1,700 lines and gained 1,100. With 500 lines dropped, the merge is right.
- README.md warns that repeated lines can be matched in several ways, but here one match is plain.
  Nor does the `diff` that it advises look wrong: it shows just `-1395  6` and `+1395  void`.

**2. Edits that are said to be kept are never offered, once the document's name is a link.** Run
`jot list`. In another window, run `mkdir sync; mv list sync/; ln -s sync/list list`, as a dotfile
manager does. Then type `append jam` and `quit`.

- Right: the next `jot list` offers the edit, by rule 1, or else the edit is refused.
- Seen: `inserted line 3` and `your unsaved edits are kept for next time`, then an error about the
  link, and exit code 2. Neither `jot list` nor `jot sync/list` mentions the session, though its
  recovery file is still beside `list`.
- A session that was left before the link was made is hidden too. NOTES.md says that sessions don't
  follow a rename, but after a rename the old name still offers them. Here no name does, until the
  user thinks of removing the link.

**3. Saving or exporting over a colleague's file can lock them out of it.** User 2001 owns `list`,
of mode 0600, and has left a session. They're in my group, and have shared both files with me as
`setfacl -m u:ME:rw` does. I type `resume 1`, `append jam` and `save`.

- Right: they can still open their document and reach their session, by rule 8. Or else the save is
  refused, as it is when the file's group isn't mine.
- Seen: `saved 3 lines`, with no warning. `list` is now mine, and its access list gives nobody else
  anything. A user in their position gets only `jot: list: access is denied`, and no offer of their
  own session. `export` over such a file takes it in the same way.

**4. An export can remove the open document.** Kill jot during `export draft` of a large text, which
leaves a file such as `.draft.1641a1c90d9840ec.saving~`. Open that in jot to see what's in it, and
type `delete 1` and `export draft`.

- Right: the document stays as it is, by rule 2, or the export is refused.
- Seen: the export succeeds, and the document is gone. An acknowledged export to that name is also
  removed by the next `export draft`. This is rare, since it takes such a name.

### For the owner to decide
Each of these was seen, and may be meant.
- If a document's last line has no ending and both sides append, `merge both` doubles that line.
  `milk`, `eggs` becomes `milk`, `eggs`, `jam`, `eggs`, `bread`, though nobody typed `eggs`.
- If each side deletes one of two equal lines, a merge can take both out with no clash, as README.md
  warns. From `a`, `x`, `x`, `b`, my `delete 2` and the file's `A`, `x`, `b` merge as `A`, `b`.
- A recovery file that has lost its end, as in an interrupted copy, is offered with fewer edits and
  no warning. If it's cut inside its first edit, it's called "already saved" and discarded.
- If the recovery file is removed, as by `git clean`, and jot is killed before the next edit, the
  edits are lost, as README.md warns. A command such as `print` doesn't write it again.
- A renamed document offers none of its sessions, as NOTES.md says. Only the old name does.
- A document that can't be read can't be opened, so its sessions can't be seen or exported.
- Exporting a private document (0600) to a new name makes a file that all can read (0644).
- Root exports over a read-only file, as NOTES.md says, though the ticket says that this fails.
- A file that I may write is refused by `save` and `export` if its group has rights of its own and
  I'm not in that group. README.md says that an export replaces such a file.
- Replaying 3,000 deletions at the top of a million lines takes 8 seconds, on opening and again on
  saving.
