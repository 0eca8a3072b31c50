#!/usr/bin/env python3
"""Opens a four-month test in the built program, $PROGRAM, on a pseudo-terminal.

The saved table is compared with the lives that the log was made from, and the screen with a
Kaplan-Meier estimate that's worked out here. The table is saved after false readings near the log's
start have been corrected in place, along with a new row. Design B's cracks show only as a rise,
and design C's only as flickers. Design A's curve reaches its B63, and design D's is a forecast.
"""
import csv
import datetime
import fcntl
import json
import math
import os
import pty
import random
import re
import select
import signal
import struct
import subprocess
import termios
import time
from fractions import Fraction

CYCLES = 6000
TEMPERATURES = [40] * 3 + [126] * 12 + [40] * 3 + [-41] * 12
START = datetime.datetime(2027, 1, 1)

rng = random.Random(1)
designs = {name: [f"{name}{n}" for n in range(24)] for name in "ABCD"}
scales = {"A": 1500, "B": 3000, "C": 5000, "D": 12000}
cracks = {s: int(rng.weibullvariate(scales[d], 3)) for d in designs for s in designs[d]}
removals = {s: cracks[s] // 2 + 1 for d in designs for s in designs[d][1:4] if cracks[s] < CYCLES}


def stamp(row):
    return f"{(START + datetime.timedelta(minutes=row)).isoformat()}Z"


def fate(sample):
    if sample in removals:
        return removals[sample], "removed"
    return (cracks[sample], "failed") if cracks[sample] < CYCLES else (CYCLES, "running")


def reading(sample, cycle, step):
    if cycle < fate(sample)[0]:
        return "0.9876"
    if sample in designs["B"]:
        return "1.1852"
    return "0.9876" if sample in designs["C"] and step % 3 else "9.9E+37"


def baseline_and_cause(sample):
    cause = "events" if sample in designs["C"] else "run"
    return "0.9876" if sample in designs["B"] else "", cause if fate(sample)[1] == "failed" else ""


def write_files():
    plan = {
        "name": "Long test",
        "cycle": {"hot_celsius": 125, "cold_celsius": -40, "dwell_seconds": 600, "max_gap_seconds": 90},
        "bad_readings_to_fail": 5,
        "intermittent": {"events": 3, "within_cycles": 10},
        "b_life": {"percent": 63, "shape": 3},
        "designs": [{"name": d, "max_ohms": 1.2, "samples": designs[d]} for d in designs],
    }
    plan["designs"][1]["max_rise_percent"] = 20
    with open("plan.json", "w") as file:
        json.dump(plan, file)

    with open("readings.csv", "w") as file:
        file.write(",".join(["time", "celsius", *cracks]) + "\n")
        for cycle in range(CYCLES):
            cells = [",".join(reading(s, cycle, step) for s in cracks) for step in range(3)]
            for step, celsius in enumerate(TEMPERATURES):
                file.write(f"{stamp(cycle * len(TEMPERATURES) + step)},{celsius},{cells[step % 3]}\n")

    times = {sample: stamp(age * len(TEMPERATURES) - 1) for sample, age in removals.items()}
    decisions = [
        {"sample": s, "action": "removed_intact", "after_reading": at, "recorded": at}
        for s, at in times.items()
    ]
    with open("decisions.json", "w") as file:
        json.dump({"decisions": decisions}, file)


def write_first_cells(cell):
    """Writes over the first sample's reading in five early rows."""
    with open("readings.csv", "r+b") as file:
        file.readline()
        for _ in range(5):
            start, row = file.tell(), file.readline()
            file.seek(start + row.index(b",", row.index(b",") + 1) + 1)
            file.write(cell)
            file.seek(start + len(row))


def curve(fates):
    surviving = Fraction(1)
    yield 0, surviving
    for age in sorted({age for age, outcome in fates if outcome == "failed"}):
        surviving *= 1 - Fraction(fates.count((age, "failed")), sum(a >= age for a, _ in fates))
        yield age, surviving


def expected_b63(design):
    fates = [fate(sample) for sample in designs[design]]
    for age, surviving in curve(fates):
        if surviving <= Fraction(37, 100):
            return f"{design} B63: {age:,} cycles"
    ages = [age for age, _ in fates]
    failures = sum(outcome == "failed" for _, outcome in fates)
    life = (-math.log(0.37) * sum(age**3 for age in ages) / failures) ** (1 / 3)
    return f"{design} B63: about {max(round(life), *ages):,} cycles (forecast)"


def expected_figures(design):
    fates = [fate(sample) for sample in designs[design]]
    median = None
    for age, surviving in curve(fates):
        if median is None and surviving <= Fraction(1, 2):
            median = age
    counts = [sum(o == outcome for _, o in fates) for outcome in ("running", "failed", "removed")]
    return "{} {} {} {} {:.1f}% {}".format(design, *counts, float(surviving * 100), median or "-")


write_files()
write_first_cells(b"9.9876")
keyboard, terminal = pty.openpty()
fcntl.ioctl(terminal, termios.TIOCSWINSZ, struct.pack("4H", 40, 120, 0, 0))
program = subprocess.Popen([os.environ["PROGRAM"], "."], stdin=terminal, stdout=terminal)
os.close(terminal)
output = b""


def wait_for(text, seconds=10):
    global output
    deadline = time.monotonic() + seconds
    while True:
        words = re.sub(r"\x1b\[[0-9;?]*[a-zA-Z]", " ", output.decode(errors="replace")).split()
        if text in " ".join(words):
            return
        assert time.monotonic() < deadline, f"it didn't show {text}, but {words[-300:]}"
        if select.select([keyboard], [], [], 1)[0]:
            output += os.read(keyboard, 65536)


try:
    began = time.monotonic()
    wait_for(f"{CYCLES:,} cycles", seconds=120)
    print(f"read {os.path.getsize('readings.csv') >> 20} MiB in {time.monotonic() - began:.1f} s")
    assert fate("A0")[0] > 0
    wait_for("A0 A open 0 FAILED")

    # The board is paused, so that it sees the correction and the new row as one change.
    program.send_signal(signal.SIGSTOP)
    write_first_cells(b"0.9876")
    with open("readings.csv", "a") as file:
        file.write(f"{stamp(CYCLES * len(TEMPERATURES))},40{',' * len(cracks)}\n")
    program.send_signal(signal.SIGCONT)

    output, began = b"", time.monotonic()
    os.write(keyboard, b"s")
    wait_for("unless you quit")
    wait_for("Saved", seconds=120)
    print(f"saved in {time.monotonic() - began:.1f} s")
    os.write(keyboard, b"\x0c")  # Ctrl-L draws the whole screen again.
    for design in designs:
        wait_for(expected_figures(design))

    assert "forecast" not in expected_b63("A") and "forecast" in expected_b63("D")
    wait_for(expected_b63("A"))
    os.write(keyboard, b"\x1b[F\x0c")  # End chooses the last sample.
    wait_for(expected_b63("D"))

    # A save that's quit leaves the last table alone.
    output, table = b"", os.stat("results.csv")
    os.write(keyboard, b"s")
    wait_for("unless you quit")
    os.write(keyboard, b"q")
    try:
        while os.read(keyboard, 65536):
            pass
    except OSError:
        pass  # On Linux, this is how a read says that the program has closed the terminal.
    assert program.wait(10) == 0
    assert os.stat("results.csv").st_mtime_ns == table.st_mtime_ns
finally:
    program.kill()

with open("results.csv", newline="") as file:
    rows = list(csv.DictReader(file))
saved = {row["sample"]: (int(row["age_cycles"]), row["outcome"]) for row in rows}
assert saved == {sample: fate(sample) for sample in cracks}, saved
for row in rows:
    assert (row["baseline_ohms"], row["failed_by"]) == baseline_and_cause(row["sample"]), row
