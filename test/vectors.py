#!/usr/bin/env python3
"""Compares the built program's real vector instructions with a plain sum of squares."""
import os
import random
import subprocess

from libraries import STANDING, write_library

FRAMES = 70
REACH = 7000  # This is far enough for distances above 2^31.

rng = random.Random(1)


def random_frames(low, high):
    return [STANDING + [rng.randint(low, high) for _ in range(12)] for _ in range(FRAMES)]


def poses_of(frames):
    """The hips stay at the origin, so a pose is just the frame's positions and its speeds."""
    # At 20 frames a second, a tenth of a second is from the frame before to the frame after.
    poses = []
    for i, frame in enumerate(frames):
        first, last = max(i - 1, 0), min(i + 1, FRAMES - 1)
        poses.append(frame + [(b - a) * 2 // (last - first) for a, b in zip(frames[first], frames[last])])
    return poses


def write_clips(clips, **marks):
    """Returns each clip's poses."""
    write_library("gym", 20, [({"name": name, **marks}, frames) for name, frames in clips.items()])
    return {name: poses_of(frames) for name, frames in clips.items()}


poses = write_clips({"a": random_frames(REACH - 2000, REACH + 1000), "b": random_frames(-REACH - 1000, 2000 - REACH)})
for other in poses:
    printed = subprocess.check_output([os.environ["PROGRAM"], "distances", "gym", "a", other], text=True)
    expected = [[sum((p - q) ** 2 for p, q in zip(a, b)) for b in poses[other]] for a in poses["a"]]
    assert [list(map(int, line.split(","))) for line in printed.splitlines()] == expected
assert max(map(max, expected)) > 2**31

# Poses that stay close together are compared as bytes, by other instructions. These only just fit.
# Each clip's repetition can be done again, so no join before its last frames leads to a dead end.
poses = write_clips({"c": random_frames(0, 31), "d": random_frames(40, 71)},
                    repetitions=[{"exercise": "wait", "start": 34, "end": 60}])


def blend_distance(c_start, d_start):
    return max(sum((p - q) ** 2 for p, q in zip(poses["c"][c_start + i], poses["d"][d_start + i])) for i in range(3))


best = min((blend_distance(c, d), d, c) for c in range(32) for d in range(32))
for tolerance in "80", "200":  # Distances are kept in 16 bits for the first, and 32 for the second.
    printed = subprocess.check_output([os.environ["PROGRAM"], "joins", "gym", "--blend", "3", "--tolerance", tolerance], text=True)
    assert f"c,{best[2]},d,{best[1]},3,{best[0]}" in printed.splitlines(), (best, printed)
