# Notes

## Open questions
- May `export` replace the document itself, or a recovery file? The ticket says that a file that's
  there is replaced, but that would break rules 1 to 5 and 8. So jot refuses the document by any
  path, even if it's missing or unedited, and any name that has the form of a recovery file's or its
  draft's, whichever document that's for.

## Rules that must always hold
1. Once the editor has acknowledged my edit, I can get it back, in the order I made it, even after a
   kill or a power cut.
2. My document doesn't change until I save.
3. A session is thrown away without my asking only if its text is exactly what's in the saved file.
4. A plain save never overwrites changes that someone else made to the file, until I've merged them.
5. A session that's open in another editor is left alone.
6. An edit changes only the lines that I named.
7. However jot ends, short of being killed outright, it first makes sure that my acknowledged edits
   can be recovered.
8. Resuming another user's session never changes it or puts it out of their reach.
9. A merge loses no change, mine or the file's, except at a clash where I chose the other side, and
   it invents no line.
10. After a crash, a merge is there whole or not at all, and my earlier edits are there either way.
11. Once an export is acknowledged, NAME holds exactly my text, even after a power cut.
12. An export that fails or is cut short never leaves NAME half written.

## Other rules that a user would notice
- A session is in conflict even if the file has changed only on other lines, until I `merge`. Its
  offer ends with how many clashes that would find, unless the file has been removed.
- After a merge, the session keeps its time, and `history` shows my earlier edits as before. The
  merge is listed after them even if it changed no line. One that can't be recorded is refused in
  the same words as any edit.
- If I have no edits, `merge` takes the file's text, and I still have none. Edits that cancel out
  are still edits.
- If the file is still what the session started from, there's nothing to merge. Otherwise, if it has
  been removed, `merge` and `clashes` fail.
- In a merge, lines that one side adds just above or below a run that the other replaces stay above
  or below the replacement. A line with no ending gets the one that my text uses, if a line follows.
- When a merge asks whether both sides put in an equal line, a last line with no ending equals that
  line with LF or with CR LF. Everywhere else, lines whose endings differ aren't equal.
- An export is neither a save nor an edit. It replaces NAME by a rename, so NAME's folder has to be
  readable and writable, and other hard links keep the old text, even if one is the document.
- As with a save, root may export over a read-only file, and a file's set-ID bits aren't kept. A link
  to an open stream, such as /dev/stdout, is refused.
- A missing file doesn't equal an empty text, so a session whose text is empty is then kept.
- The recovery file for notes.txt is `.notes.txt.jot-ID`, and only its owner can read it. It's made
  at the first edit, so a folder that can't be written allows looking but not editing.
- A `.draft` beside it is a recovery file that was still being written. The next run removes it.
- Sessions go with the document's name, after symbolic links are resolved. They don't follow a
  rename or a hard link.
- If another folder takes the place of the document's, the session goes on in the new one, and any
  recovery file in the old one stays there. If the folder is only moved, edits are still recorded in
  it, but to save them you have to quit and open the document by its new path.
- The edit that was under way at a crash or a signal may be recovered too, though it was never
  acknowledged. So may a refused one, if the disk won't let its record be cut off. If you have
  unsaved edits, `quit` is then refused until the recovery file can be written again.
- After a signal, no further line is carried out, but a save that had begun may have been made.
  Nothing is said of edits that are kept. A signal that was ignored when jot started stays ignored.
- If standard output has failed, "your unsaved edits are kept for next time" goes to standard error.
- A session belongs to the owner of its recovery file, whose name is looked up in /etc/passwd alone.
  To discard another user's session after resuming it, list it again with `sessions`.
- A recovery file with bytes that can't be read, as a power cut may leave, is offered up to that
  point, and stays until the user discards it, even once it has been resumed and saved. Resuming it
  copies its edits to a new recovery file, and is refused if that can't be written. One whose
  beginning can't be read, or that you may not read, is reported by name and left alone.
- A recovery file that's removed or changed during a session is written again at the next edit or on
  leaving. If that fails, or the file's name can't be synced, `quit` and Ctrl-D are refused. A
  second Ctrl-D in a row leaves anyway, and so does the end of piped input. jot then says that the
  edits can't be kept, and exits with 2.
- A read-only document can be edited, but neither `save` nor `overwrite` replaces it.
- A session can't be resumed over unsaved edits. Nor can it be resumed or discarded if another
  editor has taken it up since it was listed.
- A save replaces the file by a rename. It keeps the mode, and other hard links keep the old text.
  Another program's write in the instant before that rename can't be seen.
- A document may hold any bytes. Control characters and invalid UTF-8 are shown as `\xNN`.
- A line that the editor writes always has an ending: CR LF if the first line has that, or else LF.
- Linux cuts a line that's typed at a terminal to 4,095 bytes, so one of that size is refused. If
  you erase part of a cut line before Enter, jot can't tell. Piped lines have no limit.
