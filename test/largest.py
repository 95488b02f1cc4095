#!/usr/bin/env python3
"""Runs the built program, $PROGRAM, on the largest day: 1,440 slots of one minute each."""
import fcntl
import json
import os
import pty
import re
import select
import struct
import subprocess
import termios
import time

MINUTES = 1440


def period(start, end):
    return {"start": start, "end": end}


def save_day(folder, first_minute, frees, blocks=None, waiting=(), waiter="Waiter {}"):
    """Saves a day with one person in each slot from first_minute on. By default it's all Grey."""
    block = {"period": period(first_minute, MINUTES), "backdrop": "Grey"}
    bookings = [
        {
            "request": {"name": f"Person {i}", "backdrop": "Grey", "free": [free]},
            "start": first_minute + i,
            "is_confirmed": False,
        }
        for i, free in enumerate(frees)
    ]
    day = {
        "heading": {"title": "Acme", "details": ""},
        "layout": {"slot_minutes": 1, "blocks": blocks or [block]},
        "bookings": bookings,
    }
    if waiting:
        day["waiting"] = [
            {"name": waiter.format(i), "backdrop": "Grey", "free": [free]}
            for i, free in enumerate(waiting)
        ]
    os.mkdir(folder)
    with open(f"{folder}/day.json", "w") as file:
        json.dump(day, file)


def without_spacing(output):
    """Drops escape sequences and spaces, since a gap may be drawn by moving the cursor."""
    return re.sub(rb"\x1b\[[0-9;?]*[a-zA-Z]| ", b"", output)


def run(folder, steps):
    """Types each step's keys and waits for its text. Then quits, and returns the saved starts."""
    keyboard, terminal = pty.openpty()
    fcntl.ioctl(terminal, termios.TIOCSWINSZ, struct.pack("4H", 24, 80, 0, 0))
    program = subprocess.Popen(
        [os.environ["PROGRAM"], folder], stdin=terminal, stdout=terminal, stderr=terminal
    )
    os.close(terminal)
    try:
        for keys, expected in [("", "slots booked")] + steps:
            began = time.monotonic()
            # Ctrl-L redraws the whole screen, so the text arrives in one piece.
            os.write(keyboard, (keys + "\x0c").encode() if keys else b"")
            output = b""
            while without_spacing(expected.encode()) not in without_spacing(output):
                assert select.select([keyboard], [], [], 120)[0], f"it didn't show {expected}"
                output += os.read(keyboard, 65536)
            print(f"{folder}: {expected}: {time.monotonic() - began:.2f} s")

        os.write(keyboard, b"q")
        try:
            while os.read(keyboard, 65536):
                pass
        except OSError:
            pass  # On Linux, this is how a read says that the program has closed the terminal.
        assert program.wait() == 0
    finally:
        program.kill()

    with open(f"{folder}/day.json") as file:
        return [booking["start"] for booking in json.load(file)["bookings"]]


# Each person can come one minute later, so a newcomer at midnight moves them all.
save_day("chain", 0, [period(i, i + 2) for i in range(MINUTES - 1)])
starts = run("chain", [("aCy\r\r0-0:01\r", "flexible people move"), ("f", "Cy has 00:00")])
assert starts == list(range(1, MINUTES)) + [0]
notes = sorted(os.listdir("chain/notes"))
assert len(notes) == MINUTES and notes[0] == "0000-cy.txt" and notes[-1] == "2359-person-1438.txt"

# Everyone can come at any time and the day is full, so the search tries everything. The last key is
# Esc, in a form that can't be mistaken for Alt.
save_day("full", 0, [period(0, MINUTES)] * MINUTES)
steps = [("aCy\r\rall day\r", "No room for Cy"), ("\x1b[27u", "change the day")]
assert run("full", steps) == list(range(MINUTES))

# The afternoon becomes a morning, so everyone needs a new slot at once.
save_day("replan", 720, [period(0, MINUTES)] * 720)
steps = [("d\r\r\r\x150-12 Grey\r", "flexible people move"), ("y", "The day is changed")]
assert sorted(run("replan", steps)) == list(range(720))

# Each minute is a block, whose backdrop has a name that's only allowed because it's already saved.
blocks = [{"period": period(i, i + 1), "backdrop": f"Studio 1-2 set {i}"} for i in range(MINUTES)]
save_day("blocks", 0, [], blocks)
assert run("blocks", [("d\r\r\r\r", "Nobody has to move"), ("y", "The day is changed")]) == []

# The day is full, and as many are waiting. One more joins, the first is seated, the second is edited
# and the last is taken off.
save_day("queue", 0, [period(0, MINUTES)] * MINUTES, waiting=[period(0, MINUTES)] * MINUTES)
steps = [
    ("aCy\r\rall day\r\x14", "as number 1441"),
    ("y", "Cy is waiting"),
    ("x", "seat at 00:00 Waiter 0"),
    ("y", "Seated Waiter 0"),
    ("le\r\r\r", "Waiter 1 is still waiting"),
    ("y", "Saved Waiter 1"),
    ("\x1b[Fxy", "Took Cy off"),
]
assert run("queue", steps) == list(range(1, MINUTES)) + [0]

# A day of two slots grows to the whole day, and seats everyone.
frees = [period(0, MINUTES)] * MINUTES
save_day("growth", MINUTES - 2, frees[:2], waiting=frees[2:])
steps = [("d\r\r\r\x150-24 Grey\r", "come off the waiting list"), ("y", "The day is changed")]
assert run("growth", steps) == [MINUTES - 2, MINUTES - 1] + list(range(MINUTES - 2))

# An older record of that day is put back, so nearly every note goes, and is named.
save_day("older", MINUTES - 2, frees[:2])
os.replace("older/day.json", "growth/day.json")
steps = [("\t", "Waiter 0's note for 00:00"), ("\x1b[F", "Waiter 1437's")]
assert len(run("growth", steps)) == len(os.listdir("growth/notes")) == 2

# The day grows in the same way, but all who are waiting have one name, and two are left.
save_day("namesakes", MINUTES - 2, frees[:2], waiting=frees, waiter="Ann")
steps = [
    ("d\r\r\r\x150-24 Grey\r", "Another Ann has 00:01"),
    ("\x1b[F", "Another Ann is waiting, as number 2"),
    ("y", "The day is changed"),
]
assert len(run("namesakes", steps)) == MINUTES

# Nobody can use the slot that's freed, and each waits for a different one, so every search fails.
frees = [period(0, 1)] + [period(1, MINUTES)] * (MINUTES - 1)
save_day("stuck", 0, frees, waiting=[period(i, i + 1) for i in range(1, MINUTES)])
assert run("stuck", [("x", "nobody else moves"), ("y", "Canceled")]) == list(range(1, MINUTES))

# The first person is canceled, and a newcomer takes their slot. Giving it back moves everyone.
frees = [period(0, 1)] + [period(i, i + 2) for i in range(1, MINUTES - 1)]
save_day("undo", 0, frees)
steps = [
    ("xy", "Canceled Person 0"),
    ("aCy\r\r0-0:02\rf", "Cy has 00:00"),
    ("u", "1,439 flexible people move"),
    ("y", "Person 0 is back at 00:00"),
]
assert run("undo", steps) == list(range(2, MINUTES)) + [1, 0]

# The cancellation seats someone, so the day is full again, and both searches try everything.
save_day("refilled", 0, [period(0, MINUTES)] * MINUTES, waiting=[period(0, MINUTES)] * MINUTES)
steps = [("xy", "Seated Waiter 0"), ("u", "Can't bring back Person 0"), ("\x1b[27u", "u undo")]
assert run("refilled", steps) == list(range(1, MINUTES)) + [0]

# The first day loses its record and its running order, and so is refused for its notes.
os.remove("chain/day.json")
os.remove("chain/running-order.txt")
refusal = subprocess.run([os.environ["PROGRAM"], "chain"], capture_output=True, timeout=120)
assert refusal.returncode == 1 and b"day.json is missing" in refusal.stderr
assert os.listdir("chain") == ["notes"] and sorted(os.listdir("chain/notes")) == notes
