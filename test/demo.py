#!/usr/bin/env python3
"""Runs the built program on the demo library, and checks what it writes from the files alone."""
import json
import math
import os
import subprocess
import sys

from libraries import parse_frames, placed, read_library

MAKE_LIBRARY = os.path.join(os.path.dirname(os.path.abspath(__file__)), "..", "demo", "make_library.py")
ROUTINE = [("squat", 7), ("knee_extension", 3), ("lunge", 1), ("arm_raise", 4), ("squat", 1)]


def run(*arguments, exit_code=0):
    done = subprocess.run([os.environ["PROGRAM"], *arguments], capture_output=True, text=True)
    assert done.returncode == exit_code, (arguments, done.returncode, done.stderr)
    return done


def frames_of(where):
    return [{joint: placed(point, where) for joint, point in frame.items()}
            for frame in recorded[where["clip"]][where["start"]:where["end"]]]


def largest_move(frames):
    return max(math.dist(a[joint], b[joint]) for a, b in zip(frames, frames[1:]) for joint in a)


subprocess.run([sys.executable, MAKE_LIBRARY, "gym"], check=True)
joints, recorded, parts = read_library("gym")

routine = [f"{name}:{count}" for name, count in ROUTINE]
steps = [json.loads(line) for line in run("plan", "gym", *routine).stdout.splitlines()]

# Play the steps as README.md tells a player to.
played, done = [], []
for step in steps:
    if step["type"] == "play":
        where = step["range"]
        played += frames_of(where)
        whole = [part["exercise"] for part in parts[where["clip"]]
                 if "exercise" in part and where["start"] <= part["start"] and part["end"] <= where["end"]]
        assert whole == step["repetitions"], step
        done += whole
        continue

    for where in step["from"], step["to"]:
        assert all(part["end"] <= where["start"] or where["end"] <= part["start"] for part in parts[where["clip"]]), step
    leaving, entering = frames_of(step["from"]), frames_of(step["to"])
    blend = []
    for i, (a, b) in enumerate(zip(leaving, entering)):
        weight = (i + 1) / (len(leaving) + 1)
        blend.append({joint: [p + weight * (q - p) for p, q in zip(a[joint], b[joint])] for joint in a})
    assert len(blend) == 8 and largest_move(played[-1:] + blend) < 10, step
    played += blend

assert done == [name for name, count in ROUTINE for _ in range(count)], done
assert largest_move(played) < max(largest_move(frames) for frames in recorded.values()) + 1

rendered = parse_frames(run("render", "gym", *routine).stdout.splitlines(), joints)
assert len(rendered) == len(played)
assert all(math.dist(a[joint], b[joint]) < 1 for a, b in zip(rendered, played) for joint in a)

assert "missing transition from squat to bridge" in run("plan", "gym", "squat:2", "bridge:1", exit_code=1).stderr
