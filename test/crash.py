#!/usr/bin/env python3
"""Ends the built editor, $PROGRAM, as real accidents do, and recovers what it acknowledged."""
import glob
import os
import pty
import subprocess

PROGRAM = os.environ["PROGRAM"]


def jot(name, commands):
    return subprocess.run([PROGRAM, name], input=commands, capture_output=True, check=True).stdout


def read(name):
    with open(name, "rb") as file:
        return file.read()


def lose_terminal():
    pid, terminal = pty.fork()
    if pid == 0:
        os.execv(PROGRAM, [PROGRAM, "letter"])

    os.write(terminal, b"append Dear Ada,\nappend never ent")
    seen = b""
    while b"inserted line 1" not in seen:
        seen += os.read(terminal, 4096)
    assert b"1 session is open elsewhere" in jot("letter", b"")

    os.close(terminal)
    os.waitpid(pid, 0)
    [recovery_file] = glob.glob(".letter.jot-*")
    assert os.stat(recovery_file).st_mode & 0o777 == 0o600
    assert b"1 edit: safe to resume" in jot("letter", b"")
    assert not os.path.exists("letter")

    jot("letter", b"resume 1\nsave\n")
    assert read("letter") == b"Dear Ada,\n"
    assert not glob.glob(".letter*")


def kill_while_typing(name, kill_after):
    editor = subprocess.Popen([PROGRAM, name], stdin=subprocess.PIPE, stdout=subprocess.PIPE)
    editor.stdin.write(b"".join(b"append %d\n" % i for i in range(500)))
    editor.stdin.flush()
    seen = b"".join(editor.stdout.readline() for _ in range(1 + kill_after))
    editor.kill()
    acknowledged = (seen + editor.stdout.read()).count(b"inserted")
    editor.wait()

    jot(name, b"resume 1\nsave\n")
    lines = read(name).splitlines()
    assert len(lines) in (acknowledged, acknowledged + 1)
    assert lines == [b"%d" % i for i in range(len(lines))]


lose_terminal()
kill_while_typing(b"plain", 1)
kill_while_typing(b"not utf-8 \xff", 20)
kill_while_typing(b"x" * 255, 100)
