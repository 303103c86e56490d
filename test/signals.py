#!/usr/bin/env python3
"""Ends the built editor, $PROGRAM, by real signals, once its recovery file has been removed."""
import os
import pty
import random
import select
import shutil
import signal
import subprocess
import tempfile
import time
from pathlib import Path
from signal import SIGHUP, SIGINT, SIGTERM

PROGRAM = os.environ["PROGRAM"]
ORIGINAL = b"milk\neggs\n"
CTRL_S = b"\x13"
SIGNALS = [SIGHUP, SIGINT, SIGTERM]

# Without its capabilities, root is held to modes like anyone else.
UNPRIVILEGED = ["setpriv", "--bounding-set=-all", "--inh-caps=-all"] if os.geteuid() == 0 else []


def read_until(descriptor, expected):
    shown = b""
    while expected not in shown:
        assert select.select([descriptor], [], [], 60)[0], shown
        more = os.read(descriptor, 4096)
        assert more, shown
        shown += more


class Editor:
    """An editor that has acknowledged `append bread`, and has the only copy of that edit."""

    def __init__(self, has_terminal, ignored=None, after_su=False):
        self.document = Path(tempfile.mkdtemp(dir="."), "list")
        self.document.write_bytes(ORIGINAL)
        if has_terminal:
            self.input, stdin = self.output, stdout = pty.openpty()
        else:
            (stdin, self.input), (self.output, stdout) = os.pipe(), os.pipe()

        command = [PROGRAM, self.document]
        if after_su:
            os.fchmod(stdout, 0)
            command = UNPRIVILEGED + command

        def prepare():
            for number in SIGNALS:
                signal.signal(number, signal.SIG_IGN if number == ignored else signal.SIG_DFL)
            if has_terminal:
                os.login_tty(0)

        self.process = subprocess.Popen(
            command, stdin=stdin, stdout=stdout, stderr=stdout, preexec_fn=prepare
        )
        for descriptor in {stdin, stdout}:
            os.close(descriptor)
        self.type(b"append bread\n")
        read_until(self.output, b"inserted line")
        [recovery_file] = self.document.parent.glob(".list.jot-*")
        recovery_file.unlink()

    def type(self, keys):
        os.write(self.input, keys)

    def expect_end_by(self, number):
        try:
            assert self.process.wait(5) == -number, self.process.returncode
        finally:
            self.process.kill()

    def expect_bread_kept(self):
        assert self.document.read_bytes() == ORIGINAL
        shown = subprocess.check_output([PROGRAM, self.document], input=b"")
        offer = b"1 edit: safe to resume\n  saving it would change the file:\n  +   3  bread\ntype"
        assert offer in shown and b"session 2" not in shown, shown


def half_typed_line(number):
    editor = Editor(has_terminal=True)
    editor.type(b"append jam")
    time.sleep(0.1)
    if number == SIGHUP:
        os.close(editor.input)
    elif number == SIGINT:
        editor.type(b"\x03")
    else:
        editor.process.send_signal(number)
    editor.expect_end_by(number)
    editor.expect_bread_kept()


def type_half_a_line(editor):
    editor.type(b"append jam")


def stall_output(editor):
    editor.type(b"help\n" * 500)  # That's more than a pipe or a terminal holds.


def stall_one_long_reply(editor):
    editor.document.write_bytes(b"another line\n" * 50_000)
    editor.type(b"diff\n")
    read_until(editor.output, b"another line")
    editor.document.write_bytes(ORIGINAL)


def stall_an_error(editor):
    time.sleep(0.1)  # for the prompt
    editor.type(CTRL_S + b"mistake\n")


def stall_errors(editor):
    editor.type(b"x\n" * 1500)


def while_waiting(number, editor, start_waiting):
    start_waiting(editor)
    time.sleep(0.3)
    editor.process.send_signal(number)

    # An impatient second Ctrl-C mustn't cut the work short.
    if number == SIGINT:
        time.sleep(1)
        editor.process.send_signal(number)
    editor.expect_end_by(number)
    editor.expect_bread_kept()


def terminal_closes_at_once():
    """A read or a write may fail before the hangup arrives."""
    editor = Editor(has_terminal=True)
    os.close(editor.input)
    editor.expect_end_by(SIGHUP)
    editor.expect_bread_kept()


def input_arrives_with_the_signal(number, typed):
    """Ctrl-C ends all of a pipeline, so the input can end in the middle of a line."""
    editor = Editor(has_terminal=False)
    editor.process.send_signal(signal.SIGSTOP)
    os.waitpid(editor.process.pid, os.WUNTRACED)
    editor.process.send_signal(number)
    editor.type(typed)
    os.close(editor.input)
    editor.process.send_signal(signal.SIGCONT)
    editor.expect_end_by(number)
    editor.expect_bread_kept()


def during_long_work():
    """Comparing these sessions with the file takes longer than jot has."""
    editor = Editor(has_terminal=False)
    rng = random.Random(1)
    for document in [Path("other"), editor.document]:
        document.write_text("".join(f"{rng.randrange(1000)}\n" for _ in range(1_000_000)))
    subprocess.run([PROGRAM, "other"], input=b"append x\n", capture_output=True, check=True)
    [session] = Path().glob(".other.jot-*")
    copies = [editor.document.with_name(f".list.jot-{n:016}") for n in range(10)]
    for copy in copies:
        os.link(session, copy)

    editor.type(b"sessions\n")
    time.sleep(1)
    editor.process.terminate()
    editor.expect_end_by(SIGTERM)
    for copy in copies:
        copy.unlink()
    editor.document.write_bytes(ORIGINAL)
    editor.expect_bread_kept()


def during_large_merges(delay):
    """Each text is a million lines, and the third merge has to compare ones that are unalike."""
    editor = Editor(has_terminal=False)
    rng = random.Random(1)
    texts = ["".join(f"{rng.randrange(1000)}\n" for _ in range(1_000_000)) for _ in range(2)]
    for text in [texts[0], f"top\n{texts[0]}"]:
        editor.document.write_text(text)
        editor.type(b"merge both\n")
        read_until(editor.output, b"merged: ")

    [recovery_file] = editor.document.parent.glob(".list.jot-*")
    recovery_file.unlink()
    editor.document.write_text(texts[1])
    editor.type(b"merge both\n")
    time.sleep(delay)
    editor.process.terminate()
    editor.expect_end_by(SIGTERM)

    editor.document.write_text(f"top\n{texts[0]}")
    commands = b"resume 1\nmerge both\nsave\n"
    subprocess.run([PROGRAM, editor.document], input=commands, capture_output=True, check=True)
    assert editor.document.read_text() == f"top\n{texts[0]}bread\n"


def edits_cannot_be_kept(is_stalled):
    editor = Editor(has_terminal=False)
    shutil.rmtree(editor.document.parent)
    if is_stalled:
        stall_output(editor)
        time.sleep(0.3)
    editor.process.terminate()
    if not is_stalled:
        read_until(editor.output, b"jot: your unsaved edits can't be kept: ")
    editor.expect_end_by(SIGTERM)


def under_nohup():
    editor = Editor(has_terminal=False, ignored=SIGHUP)
    editor.process.send_signal(SIGHUP)
    time.sleep(0.3)
    editor.type(b"print\n")
    read_until(editor.output, b"3  bread")
    editor.process.terminate()
    editor.expect_end_by(SIGTERM)
    editor.expect_bread_kept()


for number in SIGNALS:
    half_typed_line(number)
    for has_terminal in [False, True]:
        for start_waiting in [type_half_a_line, stall_output, stall_one_long_reply]:
            while_waiting(number, Editor(has_terminal), start_waiting)
    while_waiting(number, Editor(has_terminal=True), stall_an_error)
    for typed in [b"save\n", b"append ja"]:
        input_arrives_with_the_signal(number, typed)
for _ in range(20):
    terminal_closes_at_once()
during_long_work()
for delay in [0.05, 0.5]:
    during_large_merges(delay)
edits_cannot_be_kept(is_stalled=False)
edits_cannot_be_kept(is_stalled=True)
under_nohup()

# After su, the terminal is still the first user's, and can't be opened by its name.
if not UNPRIVILEGED or shutil.which("setpriv"):
    for start_waiting in [stall_output, stall_one_long_reply, stall_an_error, stall_errors]:
        while_waiting(SIGTERM, Editor(has_terminal=True, after_su=True), start_waiting)
