#!/usr/bin/env python3
"""Checks rests, pauses, lead-ins and the timeline on the demo library, frame for frame, from its files."""
import json
import math
import os
import subprocess
import sys

from libraries import parse_frames, placed, read_library

MAKE_LIBRARY = os.path.join(os.path.dirname(os.path.abspath(__file__)), "..", "demo", "make_library.py")
ROUTINE = ["squat:2x3,rest=5,pause=1.5", "rest=12.5", "knee_extension:2x2,pause=0.1,rest=2.1", "lunge:2,rest=9"]

# Each repetition's exercise, set and number, and the kind and frames of the time asked for before it.
ASKED = [("squat", 1, 1, None, 0), ("squat", 1, 2, "gap", 45), ("squat", 1, 3, "gap", 45),
         ("squat", 2, 1, "rest", 150), ("squat", 2, 2, "gap", 45), ("squat", 2, 3, "gap", 45),
         ("knee_extension", 1, 1, "rest", 375), ("knee_extension", 1, 2, "gap", 3),
         ("knee_extension", 2, 1, "rest", 63), ("knee_extension", 2, 2, "gap", 3),
         ("lunge", 1, 1, "rest", 63), ("lunge", 1, 2, "gap", 0)]


def run(command, routine=ROUTINE):
    return subprocess.check_output([os.environ["PROGRAM"], command, "gym", *routine], text=True).splitlines()


def walk_of(wait):
    stretch, count = wait["range"], wait["frames"]
    walk, direction = [wait["after"]], 1
    for _ in range(count):
        if not stretch["start"] <= walk[-1] + direction < stretch["end"]:
            direction = -direction
        walk.append(walk[-1] + direction)
    return [walk[min(i, count - i)] for i in range(1, count + 1)]


def part_at(where, frame):
    return next((part for part in parts[where["clip"]] if part["start"] <= frame < part["end"]), {})


def planted_at(time):
    return [rendered[time][foot][1] <= 50 and math.dist(rendered[time - 1][foot], rendered[time + 1][foot]) * 15 <= 300
            for foot in ("left_foot", "right_foot")]


subprocess.run([sys.executable, MAKE_LIBRARY, "gym", "2"], check=True)
joints, recorded, parts = read_library("gym")
rendered = parse_frames(run("render"), joints)

# For each frame that's played: its step's type, and unless that's a blend, its range and its frame.
played = []
for step in map(json.loads, run("plan")):
    if step["type"] == "blend":
        played += [("blend", None, None)] * (step["to"]["end"] - step["to"]["start"])
    else:
        where = step["range"]
        frames = walk_of(step) if step["type"] == "wait" else range(where["start"], where["end"])
        played += [(step["type"], where, frame) for frame in frames]

assert len(played) == len(rendered)
for time, (kind, where, frame) in enumerate(played):
    if kind != "blend":
        shown = recorded[where["clip"]][frame]
        assert all(math.dist(placed(shown[joint], where), rendered[time][joint]) < 1 for joint in shown), time
    if kind == "wait":
        assert not part_at(where, frame) and planted_at(time) == planted_at(time - 1), time
        if played[time - 1][0] != "wait":
            left = rendered[time - 1]
        assert played[time + 1][0] == "wait" or rendered[time] == left, time

expected, end, waits = ["start,end,kind,exercise,set,repetition"], 0, 0
starts = [time for time, (_, where, frame) in enumerate(played)
          if where and "exercise" in part_at(where, frame) and part_at(where, frame)["start"] == frame]
assert len(starts) == len(ASKED)
for start, (exercise, set_number, number, kind, frames) in zip(starts, ASKED):
    has_waited = any(it[0] == "wait" for it in played[end:start])
    assert start - end == frames if has_waited else start - end >= frames, start
    waits += has_waited
    if start > end:
        expected.append(f"{end},{start},{kind},{exercise},{set_number},{number}")
    part = part_at(*played[start][1:])
    assert part["exercise"] == exercise
    end = start + part["end"] - part["start"]
    expected.append(f"{start},{end},repetition,{exercise},{set_number},{number}")
assert run("timeline") == expected and end == len(rendered) and waits == 7, waits

# A lead-in shows unmarked frames of the first clip, and everything else just comes that much later.
_, first_range, first_frame = played[0]
for seconds, count in [("0.1", 3), ("3", 90), ("600", 18_000)]:
    routine = ROUTINE + ["--lead-in", seconds]
    shown = parse_frames(run("render", routine), joints)
    assert shown[count:] == rendered, seconds

    steps = [json.loads(line) for line in run("plan", routine)]
    if count <= first_frame:
        frames = range(first_frame - count, first_frame)
    else:
        frames = [*range(steps[0]["range"]["end"]), *walk_of(steps[1]), *range(steps[2]["range"]["start"], first_frame)]
    assert shown[:count] == [recorded[first_range["clip"]][frame] for frame in frames], seconds
    assert not any(part_at(first_range, frame) for frame in frames), seconds

    later = [f"{int(start) + count},{int(end) + count},{rest}" for start, end, rest in (row.split(",", 2) for row in expected[1:])]
    assert run("timeline", routine) == [expected[0], f"0,{count},lead_in,squat,1,1", *later], seconds

# Four of the longest item have more frames than fit in 32 bits.
rows = run("timeline", ["squat:255x257,rest=600,pause=600"] * 4)
repetitions = 4 * 65_535
assert rows[-1].split(",")[1:] == [str(72 * repetitions + 18_000 * (repetitions - 1)), "repetition", "squat", "255", "257"]
