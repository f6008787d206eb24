#!/usr/bin/env python3
"""Types into the built program, $PROGRAM, on a thousand comments, and checks the report it saves.

An argument multiplies the number of comments, for timing a larger consultation.
"""
import codecs
import csv
import fcntl
import itertools
import os
import pty
import random
import re
import select
import struct
import subprocess
import sys
import termios
import time

scale = int(sys.argv[1]) if len(sys.argv) > 1 else 1
rng = random.Random(1)
vocabulary = [f"word{rank}" for rank in range(5000)]
weights = list(itertools.accumulate(1 / rank for rank in range(1, 5001)))


def sentences(count):
    return [
        " ".join(rng.choices(vocabulary, cum_weights=weights, k=rng.randint(8, 25))).capitalize() + "."
        for _ in range(count)
    ]


against, in_favor = sentences(20), sentences(12)
texts = (
    [against] * (450 * scale)
    + [against + sentences(rng.randint(1, 30)) for _ in range(100 * scale)]
    + [in_favor] * (50 * scale)
    + [sentences(rng.randint(1, 60)) for _ in range(400 * scale)]
)
with open("comments.csv", "w", newline="") as file:
    rows = [(f"R{at}", f"Writer {at}", " ".join(text)) for at, text in enumerate(texts)]
    csv.writer(file).writerows([("id", "respondent", "text")] + rows)

keyboard, terminal = pty.openpty()
fcntl.ioctl(terminal, termios.TIOCSWINSZ, struct.pack("4H", 24, 80, 0, 0))
command = [os.environ["PROGRAM"], "comments.csv", "work"]
program = subprocess.Popen(command, stdin=terminal, stdout=terminal)
os.close(terminal)


class Screen:
    """What the terminal shows. The program sends only the cells that change, so a message that's
    drawn over another may never appear whole in its output."""

    piece = re.compile(r"\x1b\[([0-?]*)[ -/]*([@-~])|([^\x1b]+)")

    def __init__(self):
        self.rows, self.row, self.column = [""] * 24, 0, 0
        self.decoder, self.unread = codecs.getincrementaldecoder("utf-8")(), ""

    def feed(self, output):
        text, at = self.unread + self.decoder.decode(output), 0
        while match := self.piece.match(text, at):
            (arguments, action, cells), at = match.groups(), match.end()
            if cells:
                line, end = self.rows[self.row].ljust(80), self.column + len(cells)
                self.rows[self.row], self.column = line[: self.column] + cells + line[end:], end
            elif action == "H":
                self.row, self.column = (int(number) - 1 for number in (arguments or "1;1").split(";"))
            elif action == "K":
                self.rows[self.row] = "" if arguments == "2" else self.rows[self.row][: self.column]
        self.unread = text[at:]

    def __str__(self):
        return "\n".join(self.rows)


screen = Screen()


def press(what, keys, expected):
    """Types the keys while it reads the screen, until that shows the expected text."""
    began, unsent = time.monotonic(), keys.encode()
    while expected not in str(screen):
        readable, writable, _ = select.select([keyboard], [keyboard] if unsent else [], [], 60)
        assert readable or writable, f"it didn't show {expected}, but:\n{screen}"
        if readable:
            screen.feed(os.read(keyboard, 65536))
        elif writable:
            unsent = unsent[os.write(keyboard, unsent[:64]):]
    print(f"{what}: {time.monotonic() - began:.2f} s")


try:
    os.set_blocking(keyboard, False)
    press("start", "", "Responses")
    press("file the form letter", "oClosure\r", f"{550 * scale:,} respondents.")

    # Each decision takes in every row of the larger letter, and is then reversed.
    press("list its wordings", "3\t", "in full")
    listed = re.search(r"([\d,]+) rows", str(screen))[1].replace(",", "")
    press("set them aside", "a-", "· 0 with remarks")
    press("bring them back", "a-", f"· {100 * scale} with remarks")
    press("join them", "a=", "rows into one")
    press("report the join", "p", "work/report.txt")
    with open("work/report.txt") as file:
        assert f"Wordings joined: {listed} into 1" in file.read()
    press("part them", "d", "Parted the row")
    press("narrow the list", f"/{against[3]}\r", "1 row with")
    press("go back", "1", "Form letter A")

    # Space goes on to the 100 remarks, and then to the other campaign and the independent letters.
    # The last ten of those are left unfiled.
    keys = " oClosure\r" * (100 * scale) + " sSavings\r" + " s\r" * (400 * scale - 10)
    press("file the rest", keys + "2nClosure\r\tcp", "work/report.txt")
    os.set_blocking(keyboard, True)
    os.write(keyboard, b"q")
    try:
        while os.read(keyboard, 65536):
            pass
    except OSError:
        pass  # On Linux, this is how a read says that the program has closed the terminal.
    assert program.wait(60) == 0
finally:
    program.kill()

with open("work/report.txt") as file:
    report = file.read()
assert max(len(line) for line in report.splitlines()) == 80
lines = [" ".join(line.split()) for line in report.replace("\n    |", "").splitlines()]
independent = 400 * scale - 10
for line in [
    f"With copies {1000 * scale - 10} {50 * scale + independent} {550 * scale} 0 0",
    f"Without copies {100 * scale + independent + 2} {independent + 1} {100 * scale + 1} 0 0",
    "Note: With the copies opposition leads, but without them support leads.",
    "1.1 Savings",
    f"> {in_favor[0]}",
    f"Form letter A: {550 * scale} copies from {550 * scale} respondents, {100 * scale} with additions",
    f"Form letter B: {50 * scale} copies from {50 * scale} respondents, 0 with additions",
    "RESPONSES THAT NOBODY HAS FILED: 10",
    f"R{1000 * scale - 1}",
]:
    assert line in lines, f"{line} isn't in {report[:3000]}"
