"""Runs the built program for the scripts beside this file. It has no #! line, so it isn't run as one
of them."""
import os, subprocess, time

PROGRAM = os.environ["PROGRAM"]


def run(*words, folder="mail", text="", code=0, editor="echo Thanks >>", timeout=30):
    """Runs one command as Ann, with `text` as its input. Checks its exit code, and returns what it
    printed."""
    started = time.monotonic()
    done = subprocess.run([PROGRAM, folder, *words], input=text, text=True, stdout=subprocess.PIPE,
                          env={**os.environ, "USER": "ann", "VISUAL": editor}, timeout=timeout)
    print(f"{folder} {words[0]}: {time.monotonic() - started:.1f} s")
    assert done.returncode == code, done.returncode
    return done.stdout


def first_id(folder="mail"):
    """Returns the ID of the first conversation that's listed."""
    return run("list", folder=folder).splitlines()[1].split()[0]
