#!/usr/bin/env python3
"""Runs the built program, $PROGRAM, with real vim, which obeys a modeline in the file that it opens.
Whatever a customer asks of it, just the founder's words are queued."""
import email, glob, shutil, sys
from program import first_id, run

if not shutil.which("vim"):
    print("skipped, since there's no vim")
    sys.exit()

SENTENCE = "We are looking into it."

# Vim is kept from the input, which has the founder's answer.
VIM = """sh -c 'vim -u NONE -i NONE -N -n --not-a-term --cmd "set modeline" -S typing.vim "$0" < /dev/null'"""
MODELINES = [
    "ff=mac", "ff=dos", "ff=mac noeol nofixeol", "bomb", "tw=1 fo=at", "tw=10 fo=at",
    "fenc=utf-7", "fenc=utf-16 noeol nofixeol", "fenc=ucs-4 noeol nofixeol", "fenc=cp037",
]


def reply(last_lines, keys, code=0):
    """Answers a message that ends with these lines, below a private reason. Returns what was
    printed, and the texts that were queued."""
    shutil.rmtree("mail", ignore_errors=True)
    run("init", "help@shop.test")
    run("deliver", text="From: cy@a.test\nMessage-ID: <1@a>\n\nRefund me\n")
    conversation = first_id()
    run("close", conversation, "--why", "Looks like fraud", text="y\n")
    run("deliver", text=f"From: cy@a.test\nReferences: <1@a>\n\nWell?\n{last_lines}\n")
    with open("typing.vim", "w") as script:
        script.write(f'execute "normal! {keys}"\nwq\n')

    printed = run("reply", conversation, text="s\n", editor=VIM, code=code)
    queued = []
    for path in glob.glob("mail/outbox/*.eml"):
        with open(path) as file:
            queued.append(email.message_from_file(file).get_payload(decode=True))

    return printed, queued


failed = [
    (modeline, line)
    for modeline in MODELINES
    for line in [1, 2]
    if reply(f"vim: {modeline}", f"{line}Gi{SENTENCE}")[1] != [f"{SENTENCE}\n".encode()]
]
assert not failed, failed

printed, queued = reply("Cy", rf"i{SENTENCE}\<Esc>gggqG", code=1)
assert "has #| after its first word" in printed and not queued
