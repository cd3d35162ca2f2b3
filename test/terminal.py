#!/usr/bin/env python3
"""Runs the built program, $PROGRAM, on a real terminal, where keys can be typed too early."""
import glob, itertools, os, pty, select, termios
from program import PROGRAM, first_id, run


def expect(text):
    printed = b""
    while text.encode() not in printed:
        assert select.select([terminal], [], [], 30)[0], f"no {text!r} in {printed!r}"
        printed += os.read(terminal, 1)


run("init", "help@shop.test")
run("deliver", text="From: cy@a.test\nMessage-ID: <1@a>\n\nRefund me\n")
conversation = first_id()

# This editor outlives Ctrl-C, as a real one does, and saves one line from the terminal.
with open("editor", "w") as editor:
    editor.write("trap '' INT; echo Editing; head -n 1 >> \"$1\"")

pid, terminal = pty.fork()
if pid == 0:
    environment = {**os.environ, "VISUAL": "sh editor"}
    os.execve(PROGRAM, [PROGRAM, "mail", "reply", conversation, "--as", "ann"], environment)

expect("Editing")
os.write(terminal, b"\x03")
expect("^C")
assert "claimed by ann" in run("list")
os.write(terminal, b"On its way\n")
expect("[s]end")
usual_mode = termios.tcgetattr(terminal)

# The second "s" was typed before the new mail appeared, so it doesn't send the reply.
run("deliver", text="From: cy@a.test\nReferences: <1@a>\n\nNever mind\n")
os.write(terminal, b"s\ns\n")
expect("Never mind")
expect("[s]end")

# Nor does one that was typed early and is entered afterward.
run("deliver", text="From: cy@a.test\nReferences: <1@a>\n\nAre you there?\n")
os.write(terminal, b"s\ns")
expect("Are you there?")
expect("[s]end")
os.write(terminal, b"\n")
expect("[s]end")

# Whatever was typed early, none of it counts. Ctrl-D ends a read without ending a line.
for number, keys in enumerate(itertools.product([b"s", b"k", b"\n", b"\x04"], repeat=3)):
    run("deliver", text=f"From: cy@a.test\nReferences: <1@a>\n\nThought {number}\n")
    os.write(terminal, b"s\n" + b"".join(keys))
    expect(f"Thought {number}")
    expect("[s]end")
    os.write(terminal, b"\n")
    expect("[s]end")

assert termios.tcgetattr(terminal) == usual_mode
os.write(terminal, b"k\n")
expect("kept as draft 1")
os.waitpid(pid, 0)
assert not glob.glob("mail/outbox/*")
assert "On its way" in run("show", conversation)

# Nor does an early "y" close mail that hasn't been read.
pid, terminal = pty.fork()
if pid == 0:
    os.execv(PROGRAM, [PROGRAM, "mail", "close", conversation, "--as", "ann"])

expect("[y]es")
run("deliver", text="From: cy@a.test\nReferences: <1@a>\n\nOne more thing\n")
os.write(terminal, b"y\ny\n")
expect("One more thing")
expect("[y]es")
os.write(terminal, b"n\n")
expect("not closed")
os.waitpid(pid, 0)
assert "waiting" in run("list")
