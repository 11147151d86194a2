#!/usr/bin/env python3
"""Plans a routine from an hour of animation: 108,000 frames of 25 joints.

It's close to the worst case. The figure only stands and sways, and hardly anything is protected, so
nearly all 5.8 billion pairs of frames are compared, and nearly every two sections can be joined.
"""
import json
import math
import os
import subprocess
import time

LANDMARKS = {"head": (0, 1700, 0), "left_hip": (-100, 900, 0), "right_hip": (100, 900, 0),
             "left_foot": (-100, 0, 0), "right_foot": (100, 0, 0)}
JOINTS = list(LANDMARKS) + [f"extra{i}" for i in range(20)]
CLIPS, FRAMES = 60, 1800

os.mkdir("gym")
fixed = ",".join(str(value) for point in LANDMARKS.values() for value in point)
clips = []
for clip in range(CLIPS):
    with open(f"gym/clip{clip}.csv", "w") as out:
        print(",".join(f"{joint}.{axis}" for joint in JOINTS for axis in "xyz"), file=out)
        for frame in range(FRAMES):
            sway = round(10 * math.sin(frame / (10 + clip / 7)))
            print(fixed + f",{sway},1200,{clip % 9}" * 20, file=out)
    clips.append({"name": f"clip{clip}", "repetitions": [{"exercise": f"move{clip}", "start": 900, "end": 930}]})
with open("gym/library.json", "w") as out:
    json.dump({"frame_rate": 30, "joints": JOINTS, "clips": clips}, out)

start = time.monotonic()
routine = [f"move{6 * i}:10" for i in range(10)]
printed = subprocess.check_output([os.environ["PROGRAM"], "plan", "gym", *routine], text=True)
print(f"planned in {time.monotonic() - start:.1f} s")

done = [name for line in printed.splitlines() for name in json.loads(line).get("repetitions", [])]
assert done == [f"move{6 * i}" for i in range(10) for _ in range(10)], done
