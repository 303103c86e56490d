#!/usr/bin/env python3
"""Types at the built editor, $PROGRAM, on a real terminal, whose line editing isn't simulated."""
import os
import pty
import shutil
import signal
import termios
from pathlib import Path

PROGRAM = os.environ["PROGRAM"]
CTRL_D = b"\x04"


class Editor:
    def __init__(self, notes):
        self.pid, self.terminal = pty.fork()
        if self.pid == 0:
            os.execv(PROGRAM, [PROGRAM, notes])

        modes = termios.tcgetattr(self.terminal)
        modes[3] &= ~termios.ECHO
        termios.tcsetattr(self.terminal, termios.TCSANOW, modes)
        self.press(b"")

    def press(self, keys):
        """Returns what's shown up to the next prompt, or until the editor has gone."""
        while keys:
            keys = keys[os.write(self.terminal, keys) :]

        shown = b""
        while not shown.endswith(b"> "):
            try:
                shown += os.read(self.terminal, 4096)
            except OSError:
                break
        return shown

    def exit_code(self):
        return os.waitstatus_to_exitcode(os.waitpid(self.pid, 0)[1])


def ctrl_d_keeps_edits():
    editor = Editor("kept")
    editor.press(b"append one\n")
    assert editor.press(CTRL_D) == b"\r\nyour unsaved edits are kept for next time\r\n"
    assert editor.exit_code() == 0


def ctrl_d_with_the_only_copy():
    os.mkdir("work")
    editor = Editor("work/notes")
    editor.press(b"append one\n")
    shutil.rmtree("work")
    for _ in range(2):
        shown = editor.press(CTRL_D)
        assert b"your unsaved edits can't be kept" in shown and shown.endswith(b"> "), shown
        assert b"   1  one" in editor.press(b"print\n")

    os.mkdir("work")
    editor.press(b"save\n")
    assert Path("work/notes").read_bytes() == b"one\n"

    # Two in a row leave anyway, since the terminal may have gone.
    editor.press(b"append two\n")
    shutil.rmtree("work")
    editor.press(CTRL_D)
    editor.press(CTRL_D)
    assert editor.exit_code() == 2


def pasted_paragraph():
    Path("essay").write_bytes(b"draft\n")
    editor = Editor("essay")
    shown = editor.press(b"change 1 " + b"word " * 1000 + b"\n")
    assert b"the terminal may have cut" in shown, shown
    editor.press(b"save\n")
    assert Path("essay").read_bytes() == b"draft\n"
    editor.press(CTRL_D)
    assert editor.exit_code() == 0


def lines_of_any_length():
    """What's acknowledged is just what was typed, and all that a terminal can hold is accepted."""
    editor = Editor("lengths")
    expected = b""
    for size in [3, 255, 256, 1024, *range(4085, 4105), 8191, 8192, 100_000]:
        for letter in ["x", " ", "é", "𝄞"]:
            text = (letter.encode() * size)[: size - len(b"a .")] + b"."
            is_acknowledged = b"inserted" in editor.press(b"a " + text + b"\n")
            assert is_acknowledged or size >= 4095, size
            if is_acknowledged:
                expected += text + b"\n"
            editor.press(b"save\n")
            assert Path("lengths").read_bytes() == expected, f"a line of {size} bytes was changed"

    editor.press(CTRL_D)
    assert editor.exit_code() == 0


signal.alarm(120)
ctrl_d_keeps_edits()
ctrl_d_with_the_only_copy()
pasted_paragraph()
lines_of_any_length()
