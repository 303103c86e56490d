# jot

A small line editor for Linux that doesn't lose your typing. It writes each edit to a recovery file
beside the document, and syncs it, before it acknowledges the edit. When you next open the document,
it replays the sessions that were left behind and compares them with the file as it now stands.

`stet build` writes the program to tmp/main. Put that on your PATH as `jot`, and run `jot FILE`.

    $ printf 'milk\neggs\n' > list
    $ jot list
    list: 2 lines
    > change 1 oat milk
    changed line 1
    > append bread
    inserted line 3

Now close the terminal, and open another:

    $ jot list
    list: 2 lines
    session 1, from 2027-01-06 09:30 UTC, 2 edits: safe to resume
      saving it would change the file:
      -   1  milk
      +   1  oat milk
      +   3  bread
    type history, resume or discard, and a session's number
    > resume 1
    resumed session 1: 3 lines
    > save
    saved 3 lines
    > quit

| A session is | when the file | and then |
|-|-|-|
| already saved | is exactly the session's text | it's discarded for you |
| safe to resume | is exactly what the session started from | `resume` it and `save` |
| in conflict | is anything else | you're shown the file's own changes too, to `merge` or `overwrite` |

Another user's session is offered too, if you can read it, and its heading names them, as in
`1 edit, by user nobody: safe to resume`. Resuming it makes a private copy for you, and leaves
theirs as it is.

## Commands
LINES is a line's number, or a range such as `2,5`.

| Command | What it does |
|-|-|
| `print [LINES]`, `p` | shows the text |
| `append TEXT`, `a` | adds a line at the end |
| `insert LINE TEXT`, `i` | adds a line before that one |
| `change LINES TEXT`, `c` | replaces lines with one line |
| `delete LINES`, `d` | deletes lines |
| `diff` | shows how the text differs from the file |
| `merge [CHOICE]` | brings the file's changes into the text. CHOICE is `mine`, `theirs` or `both` |
| `clashes` | shows where the file's changes clash with yours |
| `save`, `w` | writes the file, unless someone else has changed it |
| `overwrite` | writes the file, whatever it holds |
| `export NAME` | writes a copy of the text to another file, whatever that holds |
| `revert` | throws away this session's edits, and reads the file again |
| `sessions` | looks for abandoned sessions again |
| `history [SESSION]` | shows your edits, or an abandoned session's, in order |
| `resume SESSION`, `discard SESSION` | carries on with an abandoned session, or throws it away |
| `help`, `h` | lists the commands |
| `quit`, `q`, Ctrl-D | leaves, and keeps any unsaved edits for next time |

Commands can be piped in, and then the first one that fails ends the run with exit code 1. Exit code
2 means that the document couldn't be opened, or that the editor couldn't go on or end cleanly.

On SIGHUP, SIGINT (Ctrl-C), SIGTERM, SIGQUIT or SIGXCPU, jot makes sure of its recovery file, and
then ends by that signal within five seconds. It doesn't save, or carry out a half-typed line. If
the edits can't be kept, it says so and ends anyway. Under `nohup`, a hangup is ignored.

## Merging
`merge` compares your text and the file each with the session's starting text, as `diff` does, and
takes the changes of both. It doesn't write the file. It's one more edit, and the session then
counts as having started from the file as it was merged, so a plain `save` works.

Changes with no untouched line between them form a group. One that reads the same on both sides is
taken once. Any other is a clash if the two sides take out the same line, put in an equal line or
both only add lines at the same place, or if one adds lines inside a run that the other takes out.
A last line with no ending counts as an equal line if the other side puts it in with one.

    > merge
    jot: not merged: 1 clash (see clashes, then merge mine, theirs or both)
    > clashes
    clash 1:
      -   4  jam
      +   5  bread
    > merge both
    merged: 5 lines

The lines marked `-` are the file's, and those marked `+` are yours. `merge mine` and `merge theirs`
settle every clash with one side's lines, and `merge both` keeps the file's and then yours.

## Exporting
`export NAME` writes your whole text to NAME, byte for byte, even if the document is read-only or in
conflict. It's neither a save nor an edit, so the session goes on as it was.

    > export my draft
    exported 3 lines to my draft

NAME is the rest of the line, without the blanks around it. Nothing in it is expanded, and a relative
name starts from the folder where jot was run. Symbolic links are followed, and no folder is made. A
regular file that you may write is replaced without a question, and keeps its mode.

An export is refused if NAME leads to the document itself, or to a name that has the form of a
recovery file's, such as `.list.jot-0123456789abcdef`.

## Limits
- Repeated or moved lines can be matched in several ways, and a merge may not pick the one that you
  meant. If each side takes out one of two equal lines, both may go, and a line that both sides move
  may come twice. So look at `diff` after a merge, before you save.
- Each merge adds about twice the document's size to the recovery file and to jot's memory, until
  you save. That's more to write again after a signal, if the recovery file has been removed.
- A jot from before `merge` takes any edit that this one has recorded for damage. It keeps the file.
- If a recovery file is removed, it's written again at the next edit or on leaving. Until then,
  SIGKILL or a power cut still loses the edits. So does a signal that isn't listed above, a disk too
  slow for the five seconds, or a second Ctrl-C before jot has been able to act on the first.
- If the last sync of a save or an export fails, the file may have been replaced though an error is
  shown.
- A crash during an export may leave a hidden `.saving~` file beside NAME, until the next one to it.

## What's proved
The proofs are about the file calls that jot makes, their order and their bytes. They tell open files
apart by name. They don't show that a disk keeps what was synced, that a lock keeps others out, or
that no other program changes a file between a check and the next call. REVIEWS.md has the bugs that
have been found in what they leave out.

**Acknowledged edits are recorded, and replay in order.** That the next run finds their recovery file
and offers it is only tested.
- When an edit is acknowledged, what has been written to the recovery file and synced is exactly the
  session's starting text and all of its edits, this one last. An edit that can't be recorded isn't
  made.
- Those bytes replay as that same session, unless a signal stops the replay. Whatever follows them,
  all of its edits come back first.
- When a write to the recovery file has failed, it's cut back only to the end of those bytes.
- A new recovery file has the whole session, and is locked and synced, before it's renamed into
  place. Nothing is added to it until a folder has been synced after that.
- With unsaved edits, `quit` succeeds only if the recovery file has just been written, or still has
  its name and has been read back with those edits and no others. That check is also made when the
  input ends, the input or the output fails, or a signal cancels the work. At a terminal, Ctrl-D is
  tried as `quit`. That signals do cancel the work, and in time, is only tested.

**Your document changes only when you save.**
- It's replaced only while a `save` or `overwrite` that you typed is carried out, and only with the
  session's text. `save` asks to replace it only if it held the session's current text or its
  starting one, which after a merge is the file as it was merged.
- An export first checks that NAME is neither the document nor a recovery file. That the check gives
  the right answer is only tested.
- A save or an export also makes a hidden `.saving~` file, and removes one that a crash has left. The
  proofs don't cover those files, even if you've opened one as the document.
- Otherwise, jot creates, renames and removes only files that are named as this document's recovery
  files or their drafts, and the document's own name is never one of those. It renames over no file
  but the recovery file that it holds, and never clears a recovery file away as a draft.

**An export writes your whole text, and leaves the session as it was.**
- It's made only by an `export` that you typed, as one atomic and synced save of exactly the
  session's text, and is acknowledged only once that has succeeded. That the file is the one that
  NAME leads to is only tested.
- Whether it succeeds or fails, the session keeps its text and its edits.

**A session is thrown away unasked only if it's saved.**
- Apart from `discard` and `revert`, a recovery file is removed only if its own bytes replayed with
  no damage, and gave exactly what was just read from the document and synced. A file that has lost
  its end doesn't count as damaged, and is judged by the edits that are left.
- The three verdicts are given as in the table above.

**Sessions aren't mixed up.**
- `resume N` and `discard N` act on the session that was last described with that number. `resume`
  brings back its starting text and edits, and is refused if you have edits of your own.
- Another run's file is offered or removed only once it has been locked. To be resumed or discarded,
  it has to be locked exclusively, and be the same file, of the same size and time, as was listed.
- `resume` goes on in the same recovery file only if that was seen to belong to the user that jot
  runs as. Otherwise it succeeds only once a new file has the starting text and all of the edits. It
  isn't proved that the other user can still open the document once you've saved it.

**An edit changes only the lines that you named.**
- An edit command makes one edit, with the line numbers and the text that you typed. Once it has been
  understood, it's refused only if a line is missing or the edit can't be recorded.
- Every other line stays as it was, except that a last line with no ending gets one when a line is
  added after it.

**A merge invents no line, and loses no new one unless you choose to.** The full rule, that it loses
no change, is only partly proved.
- Each merged line is one of yours or the file's. A line that's nowhere in the starting text is
  dropped only if you chose the other side. Here a last line with no ending counts as having one.
- The starting text, yours and the file are each cut into the same number of parts. For each part in
  turn, the merged text has the lines of the side that changed it, once if both did so alike. If they
  changed it differently, it has the lines that you chose, and with no choice nothing is merged.
- That the right parts are matched with each other is only tested. So it isn't proved that a change
  lands on the right line, that a deleted line stays out, that an untouched line is kept just once,
  or that every clash is found.
- If you have edits, a merge is one more, with the new text and the file as it was just read. So all
  that's said above of recovering an edit holds for it. If you have none, you get the file's text
  and still have none. The session keeps its time.
- A merge that fails or finds the file unchanged leaves the session as it was. So does `clashes`.

## What's only tested
- How a merge finds changes, groups and clashes, which is compared with a model of the rules above.
  That it leaves a last line without an ending if none follows. That a valid `merge` is carried out.
- That a merge is whole or absent after a kill, a power cut, a failing disk or a signal, which are
  simulated at each file operation.
- That an export is whole or absent after those same faults, and there once it's acknowledged. That
  it follows links, keeps modes and refuses what it can't replace, and that a valid one is made.
- That edits survive a kill, a hangup, a power cut and a full or failing disk. Those are simulated
  at each file operation, and the kill and the hangup are also tried for real. That the folder which
  is synced is the document's.
- That a signal is acted on within five seconds, with the terminal gone, the output stalled or a
  long comparison under way, and that no line is carried out after it. Those are tried for real, and
  a signal is simulated at each file operation.
- That jot says the edits are kept whenever they are, and names a session's owner.
- That an edit isn't added to a recovery file that another program has changed. jot tells by the
  file's size and time, so a change that keeps both is found only on leaving.
- That the record of a refused edit is taken out of the recovery file.
- That every abandoned session is found, that a saved one does get discarded, and that a valid `save`,
  `revert`, `resume` or `discard` is carried out.
- That torn and damaged records are told apart and give no edit, and that a recovery file from the
  first version still replays.
- That an editor keeps its lock while its session lasts, so that editors which run at once leave
  each other's sessions alone, and that they lose no saved line.
- That the session follows the document's path if another folder takes the place of its own.
- That one document's recovery files aren't taken for another's.
- An unwritable folder, a read-only or unreadable document and another user's recovery file, all for
  real. The last is tried only when the tests run as root, which gives the file away and never
  becomes that user.
- That a line which the terminal has cut is refused, and that editing goes on if Ctrl-D is refused.
- Splitting the input into lines, understanding every valid command, and all that's displayed.

That an edit lies within the text is checked on every call. So is that a merge's cuts are in order,
between lines, and reach the end of each text.

On a document of a million lines (30 MB), an edit takes under 10 ms, and replaying a session of 200
edits takes under half a second. Merging 200 changes on each side takes about half a second.
