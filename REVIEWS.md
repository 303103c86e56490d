# Reviews

## 2027-01-06, of f061efe
All of this was tried on the built program. Power cuts and disks that ignore case weren't tried.
Permissions were tried as root without its capabilities, on files that had been given to others.

These showed no bug:
- Exports to some 60 odd names: links, loops, pipes, devices, invalid UTF-8, 255 bytes, and many
  paths to the document. Also modes, umasks, a file size limit, and 40 kills and signals meanwhile.
- 2,000 random merges of distinct lines, with LF or CR LF, against a model of the merge ticket.
- A recovery file that's cut or damaged at each byte, and a folder, link or pipe in its place.
- Four editors that append, merge, export and save at once, 240 times in all. No line was lost.
- A hangup, Ctrl-C, Ctrl-D and other signals at a terminal, with the recovery file removed.
- Closed and full streams, the document as jot's own input or output, and moved or replaced folders.
- A million lines that were sorted, reversed or given CR LF. The offer took at most 8 seconds.

### Bugs, worst first
**1. A merge puts my change on another line, with no warning.** It takes a file of repeated values,
such as a column of readings, in which someone else has changed more than about 500 lines.

    python3 -c 'import random; random.seed(1); [print(random.randint(1, 6)) for _ in range(3000)]' > rolls
    echo 'change 1200 void' | jot rolls
    sed -i -e 1,600d -e '$a 6' rolls
    printf 'resume 1\nmerge\ndiff\nsave\n' | jot rolls

- Right: `void` on line 600, where `git merge-file` and `diff3` put it, or else a clash. The file
  only lost its first 600 lines and gained one, and the 2,400 around my change are untouched.
- Seen: `merge would find no clashes`, and `void` is saved on line 1395. So the line that I changed
  is back, and one that nobody changed is lost, against rule 9. The offer also shows the file as
  having lost some 1,700 lines and gained 1,100. With 500 lines dropped, the merge is right.
- README.md warns that repeated lines can be matched in several ways, but here one match is plain.
  Nor does the `diff` that it advises look wrong: it shows just `-1395  6` and `+1395  void`.

**2. Edits that are said to be kept are never offered, once the document's name is a link.** Run
`jot list`. In another window, run `mkdir sync; mv list sync/; ln -s sync/list list`, as a dotfile
manager does. Then type `append jam` and `quit`.

- Right: the next `jot list` offers the edit, by rule 1, or else the edit is refused.
- Seen: `inserted line 3` and `your unsaved edits are kept for next time`, then an error about the
  link, and exit code 2. Neither `jot list` nor `jot sync/list` mentions the session, though its
  recovery file is still beside `list`.
- A session that was left before the link was made is hidden too. NOTES.md says that sessions don't
  follow a rename, but after a rename the old name still offers them. Here no name does, until the
  user thinks of removing the link.

**3. Saving or exporting over a colleague's file can lock them out of it.** User 2001 owns `list`,
of mode 0600, and has left a session. They're in my group, and have shared both files with me as
`setfacl -m u:ME:rw` does. I type `resume 1`, `append jam` and `save`.

- Right: they can still open their document and reach their session, by rule 8. Or else the save is
  refused, as it is when the file's group isn't mine.
- Seen: `saved 3 lines`, with no warning. `list` is now mine, and its access list gives nobody else
  anything. A user in their position gets only `jot: list: access is denied`, and no offer of their
  own session. `export` over such a file takes it in the same way.

**4. An export can remove the open document.** Kill jot during `export draft` of a large text, which
leaves a file such as `.draft.1641a1c90d9840ec.saving~`. Open that in jot to see what's in it, and
type `delete 1` and `export draft`.

- Right: the document stays as it is, by rule 2, or the export is refused.
- Seen: the export succeeds, and the document is gone. An acknowledged export to that name is also
  removed by the next `export draft`. This is rare, since it takes such a name.

### For the owner to decide
Each of these was seen, and may be meant.
- If a document's last line has no ending and both sides append, `merge both` doubles that line.
  `milk`, `eggs` becomes `milk`, `eggs`, `jam`, `eggs`, `bread`, though nobody typed `eggs`.
- If each side deletes one of two equal lines, a merge can take both out with no clash, as README.md
  warns. From `a`, `x`, `x`, `b`, my `delete 2` and the file's `A`, `x`, `b` merge as `A`, `b`.
- A recovery file that has lost its end, as in an interrupted copy, is offered with fewer edits and
  no warning. If it's cut inside its first edit, it's called "already saved" and discarded.
- If the recovery file is removed, as by `git clean`, and jot is killed before the next edit, the
  edits are lost, as README.md warns. A command such as `print` doesn't write it again.
- A renamed document offers none of its sessions, as NOTES.md says. Only the old name does.
- A document that can't be read can't be opened, so its sessions can't be seen or exported.
- Exporting a private document (0600) to a new name makes a file that all can read (0644).
- Root exports over a read-only file, as NOTES.md says, though the ticket says that this fails.
- A file that I may write is refused by `save` and `export` if its group has rights of its own and
  I'm not in that group. README.md says that an export replaces such a file.
- Replaying 3,000 deletions at the top of a million lines takes 8 seconds, on opening and again on
  saving.

## 2027-01-06, of ea42aee
This looked where the review above didn't, again on the built program. The code is the same, so that
review's bugs are still open. Power cuts, network disks and disks that ignore case weren't tried.
Other users were again stood in for by files that had been given to them.

These showed no bug:
- Recovering and saving documents with 55 odd names, and by 11 paths through links, `.` and `..`.
- Ctrl-Z, `bg`, `kill %1`, `disown`, Ctrl-S and a closed terminal under bash, with the recovery file
  removed. It was written again each time.
- 627 runs of resuming, editing, merging, exporting and saving, with strace set to fail system calls.
  Only a refused edit ever came back, as NOTES.md allows. An editor keeps its lock after one.
- 2,500 random sessions to merge, with NUL, a lone CR, and mixed or missing endings. None panicked,
  and each merge replayed alike. 940 merges of paragraphs and blank lines gave the known answer.
- 6,000 recovery files with altered records and correct checksums, and line numbers near 2^63.
- A document of 2.2 GB, a line of 50 MB, a session of 50,000 edits, and 3,000 sessions at once.
  Offers on a million lines of repeated or unrelated values took about 8 seconds at most.

### Bugs, worst first
The numbers carry on from above.

**5. If jot is run inside the document's folder, and that folder is replaced, edits are lost or saved
to the wrong file.** A fresh checkout or a restored backup replaces a folder in this way.

    mkdir work; printf 'milk\neggs\n' > work/list; cp -a work fresh
    (echo append bread; sleep 1; rm -r work; cp -a fresh work) | (cd work; jot list)
    (echo append bread; sleep 1; mv work old; cp -a fresh work; echo save) | (cd work; jot list)

- Right: the first edit is offered next time, and the second is saved in `work/list`. NOTES.md says
  that the session goes on in the new folder, and so it does after `jot work/list`.
- Seen in the first run: `your unsaved edits can't be kept`, and the edit is gone. At a terminal, a
  hangup loses it without a word, against rules 1 and 7. `save`, `overwrite` and `export draft` all
  fail, though an export to a full path works.
- Seen in the second: `saved 3 lines` and exit code 0, but `bread` is in `old/list`. `work/list` is
  unchanged and has no session, so the typing goes when `old` is thrown away.

**6. A stranger's file can crash jot whenever I open my document.** Leave a session on `list` in a
folder of mode 1777, such as /tmp. Another user runs `truncate -s 1T .list.jot-0000000000000000`
there, which takes no disk space.

- Right: that file is reported by name and left alone, as NOTES.md says of one whose beginning can't
  be read, and my session is offered. The file is all zeros.
- Seen: `stopped: Memory`, a stack trace that doesn't name the file, and exit code 102. So I can't
  reach my session there, and the sticky bit keeps me from removing their file.

**7. When memory runs out, jot ends without making sure of the edits.** It takes a removed recovery
file, and a text that's large for the memory that jot may use.

    printf 'milk\neggs\n' > list
    (echo append bread; sleep 1; rm .list.jot-*; seq 30000000 > list; echo diff) |
      prlimit --data=1000000000 jot list

- Right: the recovery file is written again, by rule 7, since nobody killed jot. That needs under
  100 bytes. README.md's limits don't list this way of losing edits.
- Seen: `task stopped: Memory`, a stack trace and exit code 101. The next run offers nothing.

**8. A line that the terminal has cut is accepted if it's the first, and begins with a byte-order
mark.** At the first prompt, paste the bytes EF BB BF, `append `, 5,000 times `x`, and Enter.

- Right: it's refused, as NOTES.md says, and as it is without the mark.
- Seen: `inserted line 3`, and `save` writes 4,085 of the 5,000, with no warning. This is rare.

### For the owner to decide
Each of these was seen, and may be meant.
- A save of `list` always uses the name `.list.bf779aad69748141.saving~`. In a sticky folder, a
  stranger's file of that name makes it fail, and I can't remove that file as the message advises.
- If that file is locked, as by another jot that was stopped during its save, my `save` just waits.
  I gave up after 30 seconds. Ctrl-C ends jot, and keeps the edits.
- If a recovery file is removed after it's offered, `resume 1` says that it has been "taken up
  elsewhere", and advises `sessions`. That drops the last copy, which jot still had in memory.
- If the document has been removed, `revert` says `reverted to the file's 0 lines`, and removes the
  recovery file with the last copy of the whole document. `merge` is refused in that case.
- Open a document by a symbolic link, and run `sed -i` on the link, which makes it a plain file.
  `save` then succeeds, but writes the old target, and the name that I opened lacks my edits.
- If root resumes, edits and saves a user's session on a new document, that becomes root's. With
  umask 077 its mode is 0600, which would lock them out of their session, much as in bug 3.
- Each abandoned session takes twice the document's size in memory: 1.3 GB for 20 on one of 30 MB.
  If they don't all fit, jot crashes on opening, so it can't resume or discard any.
- In a document that begins with a byte-order mark, `insert 1` moves the mark to line 2, unseen.
