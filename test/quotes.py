#!/usr/bin/env python3
"""Runs $PROGRAM on threads of 200 messages that each quote all before them, and on a message with
50,000 quotes that follows one of 200,000 lines. run's time limit is far above what any of these
takes, and below what a search for each quote would."""
import os, random, textwrap
from program import first_id, run

random.seed(1)
WORDS = ["".join(random.choices("abcdefgh", k=random.randint(2, 8))) for _ in range(3000)]


def write_thread(folder, texts):
    """Returns the thread's ID."""
    run("init", "help@shop.test", folder=folder)
    for n, text in enumerate(texts):
        with open(f"{folder}/cur/{n}", "w") as file:
            file.write(f"From: cy@a.test\nMessage-ID: <{n}@a>\nReferences: <0@a>\n\n{text}\n")
        os.utime(f"{folder}/cur/{n}", (n, n))

    return first_id(folder)


def expect_texts(printed, texts):
    sections = printed.split("    From: cy@a.test\n\n")[1:]
    assert len(sections) == len(texts)
    for section, text in zip(sections, texts):
        assert section.startswith(textwrap.indent(text, "    ") + "\n\n")


def lines(count, words):
    return [" ".join(random.choices(words, k=12)) for _ in range(count)]


def quote(quoted):
    return "\n".join(f"> {line}" for line in quoted)


# In the second thread, each quote is wrapped afresh, with its deeper > signs among its words.
for folder in ["nested", "wrapped"]:
    texts = ["\n".join(lines(10, WORDS))]
    folded = texts[:]
    for n in range(1, 200):
        quoted = texts[-1].splitlines()
        if folder == "wrapped":
            words = texts[-1].replace("> >", "").split()
            quoted = [" ".join(words[at:at + 9 + n % 3]) for at in range(0, len(words), 9 + n % 3)]
        own = "\n".join(lines(10, WORDS)) + f"\n\nOn day {n}, Cy wrote:\n"
        texts.append(own + quote(quoted))
        folded.append(f"{own}[{len(quoted)} quoted lines]")

    thread = write_thread(folder, texts)
    expect_texts(run("show", thread, folder=folder), folded)
    expect_texts(run("show", thread, "--full", folder=folder), texts)
    expect_texts(run("reply", thread, text="s\n", folder=folder), folded)
    run("reopen", thread, folder=folder)
    expect_texts(run("close", thread, text="y\n", folder=folder), folded)

# A text of just two words is the slowest to search. Every other quote has a new word at its end.
log = lines(200_000, ["0", "1"])
quotes = [quote(log[4 * n:4 * n + 3] + ["2"] * (n % 2)) for n in range(50_000)]
folded = [text if n % 2 else "[3 quoted lines]" for n, text in enumerate(quotes)]
thread = write_thread("many", ["\n".join(log), "\n\n".join(quotes)])
expect_texts(run("show", thread, folder="many"), ["\n".join(log), "\n\n".join(folded)])
