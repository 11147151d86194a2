#!/usr/bin/env python3
"""Checks that a few badly recorded takes don't make the studio's routine much slower to plan.

It counts processor time, since other scripts run beside this one.
"""
import json
import os
import random
import resource
import subprocess
import sys

MAKE_STUDIO = os.path.join(os.path.dirname(os.path.abspath(__file__)), "..", "demo", "make_studio.py")

routine = subprocess.check_output([sys.executable, MAKE_STUDIO, "studio"], text=True).split()
ROUTINES = [routine, [item.replace(":30", ":3x10,rest=30,pause=1.5") for item in routine]]
EXERCISES = [item.split(":")[0] for item in routine]
repetitions = {clip["name"]: clip.get("repetitions") for clip in json.load(open("studio/library.json"))["clips"]}


def seconds_to_plan(words):
    before = resource.getrusage(resource.RUSAGE_CHILDREN).ru_utime
    printed = subprocess.check_output([os.environ["PROGRAM"], "plan", "studio", *words], text=True)
    done = [name for line in printed.splitlines() for name in json.loads(line).get("repetitions", [])]
    assert done == [name for name in EXERCISES for _ in range(30)], done
    return resource.getrusage(resource.RUSAGE_CHILDREN).ru_utime - before


def spoil(take, column, shift, number):
    """Puts a joint out of place before one repetition, during which it settles. Returns the file as it was."""
    recorded = open(f"studio/{take}.csv").read()
    header, *rows = recorded.splitlines()
    at, settling = header.split(",").index(column), repetitions[take][number]
    straying = repetitions[take][number - 1] if number else {"start": -1, "end": 0}
    for frame in range(max(straying["start"], 0), settling["end"]):
        share = min(1, (frame - straying["start"]) / (straying["end"] - straying["start"]),
                    (settling["end"] - frame) / (settling["end"] - settling["start"]))
        cells = rows[frame].split(",")
        cells[at] = str(int(cells[at]) + round(shift * share))
        rows[frame] = ",".join(cells)
    with open(f"studio/{take}.csv", "w") as out:
        print(header, *rows, sep="\n", file=out)
    return recorded


def expect_usual_time(name, faults):
    recorded = {take: spoil(take, *fault) for take, fault in faults.items()}
    for words, usual in zip(ROUTINES, usual_seconds):
        seconds = seconds_to_plan(words)
        print(f"{name}: {seconds:.1f} s, against {usual:.1f} s")
        assert seconds < 2 * usual, (name, words[0], seconds, usual)
    for take, text in recorded.items():
        with open(f"studio/{take}.csv", "w") as out:
            out.write(text)


usual_seconds = [seconds_to_plan(words) for words in ROUTINES]
expect_usual_time("a foot that starts 80 mm out", {f"{name}_1": ("left_foot.x", 80, 0) for name in EXERCISES})

# Any take may have a joint out of place, before any repetition. Depending on the joint and how far out it
# is, that repetition is then joined as usual, roughly, by way of other takes, or not at all.
rng = random.Random(1)
COLUMNS = ["left_foot.x", "right_foot.z", "right_foot.y", "left_hip.z", "head.x"]
for draw in range(4):
    takes = rng.sample([f"{name}_{take}" for name in EXERCISES for take in (1, 2, 3)], 18)
    expect_usual_time(f"draw {draw}", {
        take: (rng.choice(COLUMNS), rng.choice([-1, 1]) * rng.randint(40, 90), rng.choice([0, 0, rng.randrange(5)]))
        for take in takes})
