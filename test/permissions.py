#!/usr/bin/env python3
"""Runs the built editor, $PROGRAM, where the kernel really refuses it."""
import os
import pwd
import shutil
import subprocess
import sys
from pathlib import Path

PROGRAM = os.environ["PROGRAM"]
IS_ROOT = os.geteuid() == 0
OTHER_USER = 65534

# Without its capabilities, root is held to modes and owners like anyone else.
UNPRIVILEGED = ["setpriv", "--bounding-set=-all", "--inh-caps=-all"] if IS_ROOT else []


def skip(why):
    Path(os.environ["SKIP_FILE"]).write_text(why)
    sys.exit(0)


def are_modes_enforced():
    if IS_ROOT and not shutil.which("setpriv"):
        return False
    Path("probe").touch(mode=0)
    return subprocess.run(UNPRIVILEGED + ["sh", "-c", "! cat probe 2> /dev/null"]).returncode == 0


def jot(notes, commands="", launcher=UNPRIVILEGED):
    ran = subprocess.run(
        launcher + [PROGRAM, notes], input=commands, capture_output=True, text=True, timeout=60
    )
    return ran.returncode, ran.stdout, ran.stderr


def new_notes(folder):
    os.mkdir(folder)
    notes = Path(folder, "notes")
    notes.write_text("one\n")
    return notes


def side_files(notes):
    return {path: path.read_bytes() for path in notes.parent.iterdir() if path != notes}


def abandon(notes):
    assert jot(notes, "append two\n")[0] == 0
    [recovery_file] = side_files(notes)
    return recovery_file


def expect_denied(notes, commands, message):
    before = side_files(notes)
    code, out, err = jot(notes, commands)
    assert code == 1 and err.endswith("access is denied\n"), (code, err)
    assert err.splitlines()[-1].startswith(message), err  # The runtime may first explain a denial.
    assert "inserted" not in out and "saved 2 lines" not in out, out
    assert notes.read_text() == "one\n" and side_files(notes) == before
    return out


def expect_recovery(notes):
    assert jot(notes, "resume 1\nsave\n")[0] == 0
    assert notes.read_text() == "one\ntwo\n" and not side_files(notes)


def unwritable_folder():
    notes = new_notes("unwritable")
    abandon(notes)
    notes.parent.chmod(0o555)
    try:
        out = expect_denied(notes, "print\nappend lost\n", "jot: not edited")
        assert "safe to resume" in out and "   1  one\n" in out, out
        out = expect_denied(notes, "resume 1\nappend lost\n", "jot: not edited")
        assert out.endswith("your unsaved edits are kept for next time\n"), out
        expect_denied(notes, "resume 1\nsave\n", f"jot: {notes}")
    finally:
        notes.parent.chmod(0o755)
    expect_recovery(notes)


def saved_session_in_unwritable_folder():
    notes = new_notes("saved")
    recovery_file = abandon(notes)
    notes.write_text("one\ntwo\n")
    notes.parent.chmod(0o555)
    code, out, _ = jot(notes)
    notes.parent.chmod(0o755)
    assert code == 0 and f"left alone: {recovery_file}: access is denied" in out, out
    assert "1 edit: already saved" in out and "has been discarded" not in out, out
    assert "has been discarded" in jot(notes)[1] and not side_files(notes)


def read_only_document():
    notes = new_notes("read-only")
    notes.chmod(0o444)
    abandon(notes)
    for command in ["save", "overwrite"]:
        expect_denied(notes, f"resume 1\n{command}\n", f"jot: {notes}")
    assert notes.stat().st_mode & 0o777 == 0o444
    notes.chmod(0o644)
    expect_recovery(notes)


def exporting():
    notes, draft = new_notes("stuck"), new_notes("drafts")
    abandon(notes)
    commands = f"resume 1\nexport {draft}\n"
    for read_only in [draft, draft.parent]:
        read_only.chmod(0o555)
        try:
            expect_denied(notes, commands, f"jot: not exported: {draft}")
        finally:
            read_only.chmod(0o755)
        assert draft.read_text() == "one\n" and not side_files(draft)

    # Typing that can't be saved can still be exported.
    notes.chmod(0o444)
    notes.parent.chmod(0o555)
    code, _, err = jot(notes, commands)
    notes.parent.chmod(0o755)
    assert (code, err) == (0, ""), (code, err)
    assert draft.read_text() == "one\ntwo\n" and notes.read_text() == "one\n"


def unreadable_document():
    notes = new_notes("unreadable")
    abandon(notes)
    notes.chmod(0o200)
    assert jot(notes, "overwrite\n") == (2, "", f"jot: {notes}: access is denied\n")
    notes.chmod(0o644)
    expect_recovery(notes)


def document_becomes_unreadable():
    notes = new_notes("locked-out")
    pipes = {stream: subprocess.PIPE for stream in ["stdin", "stdout", "stderr"]}
    editor = subprocess.Popen(UNPRIVILEGED + [PROGRAM, notes], text=True, **pipes)
    print("append two", file=editor.stdin, flush=True)
    assert [editor.stdout.readline() for _ in range(2)][1] == "inserted line 2\n"
    notes.chmod(0o200)
    out, err = editor.communicate("quit\n", timeout=60)
    assert out == "your unsaved edits are kept for next time\n", out
    assert (editor.returncode, err) == (2, f"jot: {notes}: access is denied\n")
    notes.chmod(0o644)
    expect_recovery(notes)


def another_users_recovery_file():
    notes = new_notes("shared")
    theirs = abandon(notes)
    before = side_files(notes)
    os.chown(theirs, OTHER_USER, OTHER_USER)

    # Their typing isn't shown, and their file stays even once its text has been saved.
    greeting = f"left alone: {theirs}: access is denied\n"
    no_session = "jot: no such session: type sessions for a list\n"
    assert jot(notes, "discard 1\n") == (1, "notes: 1 line\n" + greeting, no_session)
    assert jot(notes, "append two\nsave\n")[0] == 0
    assert jot(notes) == (0, "notes: 2 lines\n" + greeting, "")
    assert side_files(notes) == before


def state_of(path):
    stat = path.stat()
    return path.read_bytes(), stat.st_ino, stat.st_uid, stat.st_gid, stat.st_mode


def root_resumes_another_users_session():
    notes = new_notes("root")
    theirs = abandon(notes)
    for path in [notes, theirs]:
        os.chown(path, OTHER_USER, OTHER_USER)
    before = state_of(theirs)

    code, out, _ = jot(notes, "resume 1\nappend three\nquit\n", launcher=[])
    assert code == 0 and state_of(theirs) == before
    heading = f"1 edit, by user {pwd.getpwuid(OTHER_USER).pw_name}: safe to resume\n"
    assert heading in out, out
    [mine] = side_files(notes).keys() - {theirs}
    assert (mine.stat().st_uid, mine.stat().st_mode & 0o777) == (0, 0o600)
    _, out, _ = jot(notes, launcher=[])
    assert heading in out and " UTC, 2 edits: safe to resume\n" in out, out

    # They would lose their way to the session if a save took the document from them.
    assert jot(notes, "resume 1\nsave\n", launcher=[])[0] == 0
    assert notes.stat().st_uid == OTHER_USER and state_of(theirs) == before


def readable_session_in_sticky_folder():
    notes = new_notes("sticky")
    theirs = abandon(notes)
    nameless = min(set(range(2001, 60000)) - {user.pw_uid for user in pwd.getpwall()})
    theirs.chmod(0o644)
    os.chown(theirs, nameless, nameless)
    os.chown(notes.parent, OTHER_USER, OTHER_USER)
    notes.parent.chmod(0o1777)
    before = state_of(theirs)

    code, out, err = jot(notes, "resume 1\nappend three\nsave\n")
    assert (code, err) == (0, ""), (code, err)
    assert f"1 edit, by user {nameless}: safe to resume\n" in out, out
    assert notes.read_text() == "one\ntwo\nthree\n"
    assert list(side_files(notes)) == [theirs] and state_of(theirs) == before


if not are_modes_enforced():
    skip("file modes aren't enforced here")

unwritable_folder()
saved_session_in_unwritable_folder()
read_only_document()
exporting()
unreadable_document()
document_becomes_unreadable()
if not IS_ROOT:
    skip("the rest passed, but only root can make another user's file")
another_users_recovery_file()
root_resumes_another_users_session()
readable_session_in_sticky_folder()
