#!/usr/bin/env python3
"""Runs each command of $PROGRAM on a folder of 50,000 messages, with a conversation of 5,000, a
25 MB attachment and texts of 200,000 lines, plain and HTML, among them. Then 8,000 of its
conversations are closed."""
import email, functools, glob, hashlib, json, os, textwrap
import program

MESSAGES, LONGEST, CLOSED = 50_000, 5_000, 8_000
run = functools.partial(program.run, timeout=120)

run("init", "help@shop.test")
for n in range(MESSAGES):
    first = 0 if n < LONGEST else n - n % 5
    references = " ".join(f"<{parent}@a>" for parent in range(max(first, n - 10), n))
    with open(f"mail/cur/{n}.host:2,S", "w") as file:
        file.write(f"From: c{first}@a.test\nSubject: topic{first}\nMessage-ID: <{n}@a>\n"
                   f"References: {references}\n\nText {n}\n")

run("deliver", text="From: c0@a.test\nReferences: <0@a>\nContent-Type: application/zip; name=logs.zip\n"
                    "Content-Transfer-Encoding: base64\n\n" + ("A" * 76 + "\n") * 330_000)

log = "".join(f"Line {n} of the log\n" for n in range(200_000))
run("deliver", text="From: c0@a.test\nReferences: <0@a>\n\n" + log)

# Each of these has the log as HTML too, and only the second's has a word that's new.
for last_word in ["log", "Cancel"]:
    markup = log.replace("\n", "<br>\n") + f"<p>*** {last_word}</p>"
    run("deliver", text="From: c0@a.test\nReferences: <0@a>\n"
                        f"Content-Type: multipart/alternative; boundary=x\n\n--x\n\n{log}"
                        f"--x\nContent-Type: text/html\n\n{markup}\n--x--\n")

rows = run("list").splitlines()[1:]
assert len(rows) == 1 + (MESSAGES - LONGEST) // 5
longest = next(row for row in rows if row.endswith(" topic0")).split()[0]
shown = run("show", longest)
assert shown.count("--- Customer") == LONGEST + 4 and "logs.zip" in shown
assert "*** Cancel" in shown and "*** log" not in shown

run("reply", longest, text="k\n", code=1)
with open("mail/one-reply/drafts/1/reply.txt", "w") as file:
    file.write(log)

# One editor cuts the draft off, and the next fails after changing its last line.
assert "cut off" in run("resume", "1", text="s\n", code=1, editor=f"truncate -s {len(log) - 5}")
run("resume", "1", code=1, editor="""sh -c 'sed -i "s/^Line 199999 /Last /" "$0"; false'""")
assert run("show", longest).endswith(f"--- Older text of draft 1\n{textwrap.indent(log, '    ')}\n")
with open("mail/one-reply/drafts/1/reply.txt", "w") as file:
    file.write(log)

# This editor archives the whole conversation, which is then moved back.
os.mkdir("archive")
with open("archive.sh", "w") as file:
    file.write(f"mv mail/new/* $(seq -f mail/cur/%g.host:2,S 0 {LONGEST - 1}) archive")

assert textwrap.indent(log, "    ") in run("resume", "1", text="s\n", editor="sh archive.sh")
[queued] = glob.glob("mail/outbox/*.eml")
with open(queued) as file:
    reply = email.message_from_file(file)
    assert reply.get_payload(decode=True).decode().startswith(log) and reply["In-Reply-To"] == "<0@a>"

assert len(os.listdir("archive")) == LONGEST + 4
for name in os.listdir("archive"):
    os.rename(f"archive/{name}", f"mail/cur/{name}")

assert len(run("list").splitlines()[1:]) == len(rows) - 1

assert run("reopen", longest, "--why", "x" * 100_000) == "Reopened c0@a.test.\n"
assert run("close", longest, text="y\n").endswith("Closed.\n")


def key_of(n):
    name = f"{n}.host"
    size = os.path.getsize(f"mail/cur/{name}:2,S")
    return hashlib.sha256(f"{name}:{size}".encode()).hexdigest()[:32]


# It would take hours to close them one by one, so the ledger is given copies of the close above.
with open("mail/one-reply/ledger.json") as file:
    ledger = json.load(file)

close = ledger["marks"][-1]
for count in range(1, CLOSED + 1):
    numbers = range(MESSAGES - 5 * count, MESSAGES - 5 * count + 5)
    keys = [key_of(n) for n in numbers]
    action = {**close["action"], "place": close["action"]["place"] + count, "about": keys,
              "follows": keys[-1], "why": "Spam"}
    ledger["marks"].append({**close, "key": f"{count:032x}", "action": action,
                            "references": [f"{n}@a" for n in numbers]})

with open("mail/one-reply/ledger.json", "w") as file:
    json.dump(ledger, file)

assert len(run("list").splitlines()[1:]) == len(rows) - 1 - CLOSED
assert run("list", "--all").count("closed by ann") == 1 + CLOSED
assert run("reopen", keys[0]) == f"Reopened c{numbers[0]}@a.test.\n"
assert run("close", keys[0], text="y\n").count("--- Closed by ann") == 1
