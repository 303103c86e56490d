# jot

A small line editor for Linux that doesn't lose your typing. It writes each edit to a recovery file
beside the document, and syncs it, before it acknowledges the edit. When you next open the document,
it replays the sessions that were left behind and compares them with the file as it now stands.

`stet build` writes the program to tmp/main. Put that on your PATH as `jot`, and run `jot FILE`.

    $ printf 'milk\neggs\n' > list
    $ jot list
    list: 2 lines
    > change 1 oat milk
    changed line 1
    > append bread
    inserted line 3

Now close the terminal, and open another:

    $ jot list
    list: 2 lines
    session 1, from 2027-01-06 09:30 UTC, 2 edits: safe to resume
      saving it would change the file:
      -   1  milk
      +   1  oat milk
      +   3  bread
    type history, resume or discard, and a session's number
    > resume 1
    resumed session 1: 3 lines
    > save
    saved 3 lines
    > quit

| A session is | when the file | and then |
|-|-|-|
| already saved | is exactly the session's text | it's discarded for you |
| safe to resume | is exactly what the session started from | `resume` it and `save` |
| in conflict | is anything else | you're shown the file's own changes too, and only `overwrite` saves it |

## Commands
LINES is a line's number, or a range such as `2,5`.

| Command | What it does |
|-|-|
| `print [LINES]`, `p` | shows the text |
| `append TEXT`, `a` | adds a line at the end |
| `insert LINE TEXT`, `i` | adds a line before that one |
| `change LINES TEXT`, `c` | replaces lines with one line |
| `delete LINES`, `d` | deletes lines |
| `diff` | shows how the text differs from the file |
| `save`, `w` | writes the file, unless someone else has changed it |
| `overwrite` | writes the file, whatever it holds |
| `revert` | throws away this session's edits, and reads the file again |
| `sessions` | looks for abandoned sessions again |
| `history [SESSION]` | shows your edits, or an abandoned session's, in order |
| `resume SESSION`, `discard SESSION` | carries on with an abandoned session, or throws it away |
| `help`, `h` | lists the commands |
| `quit`, `q`, Ctrl-D | leaves, and keeps any unsaved edits for next time |

Commands can be piped in, and then the first one that fails ends the run with exit code 1. Exit code
2 means that the document couldn't be opened, or that the editor couldn't go on or end cleanly.

## What's proved
- An edit command succeeds only after a record has been appended and synced. An edit that can't be
  recorded isn't made. A session's text is always its starting text with its edits made in order.
- The document is replaced only while a `save` or `overwrite` that you typed is carried out, and
  only with the session's text. `save` asks to replace it only if it held the session's starting
  text or its current one.
- The three verdicts are given as in the table above.
- Apart from `discard`, `revert` and clearing away drafts, a file is removed only if its replay met
  no damage and gave exactly the bytes that were just read from the document.
- An insertion, a deletion or a replacement covers exactly the numbered lines that it's given.

## What's only tested
- That the bytes in a recovery file read back as the edits that were made, and that torn and damaged
  records are told apart.
- That edits survive a kill, a hangup, a power cut and a full or failing disk. Those are simulated
  at each file operation, and the kill and the hangup are also tried for real.
- That editors which run at once leave each other's sessions alone, and lose no saved line.
- That recovery files and drafts are never mistaken for the document or for each other.
- That the replay which decides a removal is that file's own, and that a recovery file which is
  written again keeps all of its edits.
- Reading commands and passing on their line numbers, the bytes of a new line, and all that's
  displayed.

That an edit lies within the text is checked on every call.

On a document of a million lines (30 MB), an edit takes about 20 ms, and replaying a session of 200
edits takes under half a second.
