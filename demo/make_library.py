"""Writes a library of stick-figure exercises: python3 demo/make_library.py FOLDER [TAKES]

Each take is recorded somewhere else on the floor, facing another way, with a little noise.
"""
import json
import math
import os
import random
import sys

FRAME_RATE = 30
REST = 20  # Unmarked frames around each move, where joins can go.


def symmetric(head, **right_side):
    pose = {"head": head}
    for joint, (x, y, z) in right_side.items():
        pose["left_" + joint] = (-x, y, z)
        pose["right_" + joint] = (x, y, z)
    return pose


STAND = symmetric((0, 1680, 0), shoulder=(190, 1450, 0), elbow=(220, 1150, 0), hand=(230, 880, 30),
                  hip=(100, 920, 0), knee=(110, 500, 10), foot=(120, 20, 0))
SQUAT = symmetric((0, 1230, 120), shoulder=(190, 1020, 40), elbow=(200, 1020, 340), hand=(190, 1030, 610),
                  hip=(100, 560, -230), knee=(140, 470, 180), foot=(120, 20, 0))
ARMS_OUT = {**STAND, **symmetric((0, 1680, 0), elbow=(490, 1480, 0), hand=(760, 1510, 0))}
LUNGE = {**symmetric((0, 1380, 330), shoulder=(190, 1150, 330), elbow=(220, 850, 330), hand=(230, 580, 360),
                     hip=(100, 620, 330), knee=(110, 210, 400), foot=(120, 20, 0)),
         "left_knee": (-110, 500, 730), "left_foot": (-120, 20, 720)}
MID_STEP = {**STAND, "left_knee": (-110, 640, 310), "left_foot": (-120, 170, 260)}
SIT = symmetric((0, 1280, -380), shoulder=(190, 1050, -400), elbow=(220, 760, -360), hand=(170, 600, -130),
                hip=(100, 520, -420), knee=(120, 500, 0), foot=(120, 20, 0))
KNEE_STRAIGHT = {**SIT, "right_foot": (120, 440, 470)}
LIE = symmetric((0, 110, -760), shoulder=(190, 90, -530), elbow=(260, 50, -240), hand=(280, 40, 30),
                hip=(100, 100, 0), knee=(110, 430, 260), foot=(120, 20, 510))
BRIDGE = {**LIE, **symmetric((0, 110, -760), hip=(100, 340, -60), knee=(110, 480, 330))}

# A clip's name, the poses that one move passes through, and how many repetitions it has. A move
# with none only gets the coach from one position to another. Nothing leads down to the floor.
CLIPS = [
    ("squat", [STAND, SQUAT, STAND], 3),
    ("arm_raise", [STAND, ARMS_OUT, STAND], 2),
    ("lunge", [STAND, MID_STEP, LUNGE, MID_STEP, STAND], 2),
    ("sit_down", [STAND, SIT], 0),
    ("stand_up", [SIT, STAND], 0),
    ("knee_extension", [SIT, KNEE_STRAIGHT, SIT], 2),
    ("bridge", [LIE, BRIDGE, LIE], 2),
]


def move(poses, frames=72):
    each = frames // (len(poses) - 1)
    for a, b in zip(poses, poses[1:]):
        for i in range(each):
            t = (1 - math.cos(math.pi * i / each)) / 2
            yield {joint: [p + t * (q - p) for p, q in zip(a[joint], b[joint])] for joint in a}


def write_clip(path, frames, rng):
    angle, east, north = rng.uniform(0, math.tau), rng.uniform(-2000, 2000), rng.uniform(-2000, 2000)
    cos, sin = math.cos(angle), math.sin(angle)
    phase = rng.uniform(0, math.tau)
    with open(path, "w") as out:
        print(",".join(f"{joint}.{axis}" for joint in STAND for axis in "xyz"), file=out)
        for i, frame in enumerate(frames):
            sway = 0.012 * math.sin(phase + i / 15)
            row = []
            for joint in STAND:
                x, y, z = frame[joint]
                z += sway * y
                row += [x * cos + z * sin + east, y, z * cos - x * sin + north]
            print(",".join(str(round(value + rng.random() * 2 - 1)) for value in row), file=out)


def main(folder, takes):
    os.makedirs(folder, exist_ok=True)
    rng = random.Random(1)
    clips = []
    for take in range(1, takes + 1):
        for name, poses, repetitions in CLIPS:
            frames, parts = [poses[0]] * REST, []
            for _ in range(max(repetitions, 1)):
                start = len(frames)
                frames += move(poses)
                parts.append({"start": start, "end": len(frames)})
                frames += [poses[-1]] * REST
            clip = {"name": name if takes == 1 else f"{name}_{take}"}
            if repetitions:
                clip["repetitions"] = [{"exercise": name, **part} for part in parts]
            else:
                clip["protected"] = parts
            write_clip(os.path.join(folder, clip["name"] + ".csv"), frames, rng)
            clips.append(clip)
    with open(os.path.join(folder, "library.json"), "w") as out:
        json.dump({"frame_rate": FRAME_RATE, "joints": list(STAND), "clips": clips}, out, indent=2)


if __name__ == "__main__":
    main(sys.argv[1], int(sys.argv[2]) if len(sys.argv) > 2 else 1)
