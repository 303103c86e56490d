#!/usr/bin/env python3
"""Ends the built editor, $PROGRAM, by real signals, once its recovery file has been removed."""
import os
import pty
import select
import signal
import subprocess
import tempfile
import time
from pathlib import Path
from signal import SIGHUP, SIGINT, SIGTERM

PROGRAM = os.environ["PROGRAM"]
ORIGINAL = b"milk\neggs\n"


def read_until(descriptor, expected):
    shown = b""
    while expected not in shown:
        assert select.select([descriptor], [], [], 60)[0], shown
        more = os.read(descriptor, 4096)
        assert more, shown
        shown += more


class Editor:
    """An editor that has acknowledged `append bread`, and has the only copy of that edit."""

    def __init__(self):
        self.document = Path(tempfile.mkdtemp(dir="."), "list")
        self.document.write_bytes(ORIGINAL)
        self.input, terminal = pty.openpty()
        self.output = self.input

        def prepare():
            for number in [SIGHUP, SIGINT, SIGTERM]:
                signal.signal(number, signal.SIG_DFL)
            os.login_tty(terminal)

        self.process = subprocess.Popen([PROGRAM, self.document], preexec_fn=prepare)
        os.close(terminal)
        self.type(b"append bread\n")
        read_until(self.output, b"inserted line")
        [recovery_file] = self.document.parent.glob(".list.jot-*")
        recovery_file.unlink()

    def type(self, keys):
        os.write(self.input, keys)

    def expect_end_by(self, number):
        try:
            assert self.process.wait(5) == -number, self.process.returncode
        finally:
            self.process.kill()

    def expect_bread_kept(self):
        assert self.document.read_bytes() == ORIGINAL
        shown = subprocess.check_output([PROGRAM, self.document], input=b"")
        offer = b"1 edit: safe to resume\n  saving it would change the file:\n  +   3  bread\ntype"
        assert offer in shown and b"session 2" not in shown, shown


def half_typed_line(number):
    editor = Editor()
    editor.type(b"append jam")
    time.sleep(0.1)
    if number == SIGHUP:
        os.close(editor.input)
    elif number == SIGINT:
        editor.type(b"\x03")
    else:
        editor.process.send_signal(number)
    editor.expect_end_by(number)
    editor.expect_bread_kept()


for number in [SIGHUP, SIGINT, SIGTERM]:
    half_typed_line(number)
