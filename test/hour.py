#!/usr/bin/env python3
"""Plans a routine from an hour of animation: 108,000 frames of 25 joints.

It's close to the worst case. The figure only stands and sways, and hardly anything is protected, so
nearly all 5.8 billion pairs of frames are compared, and nearly every two sections can be joined.
"""
import json
import math
import os
import subprocess
import time

from libraries import STANDING, write_library

CLIPS, FRAMES = 60, 1800

write_library("gym", 30, (
    ({"name": f"clip{clip}", "repetitions": [{"exercise": f"move{clip}", "start": 900, "end": 930}]},
     [STANDING + [round(10 * math.sin(frame / (10 + clip / 7))), 1200, clip % 9] * 20 for frame in range(FRAMES)])
    for clip in range(CLIPS)))

start = time.monotonic()
routine = [f"move{6 * i}:10" for i in range(10)]
printed = subprocess.check_output([os.environ["PROGRAM"], "plan", "gym", *routine], text=True)
print(f"planned in {time.monotonic() - start:.1f} s")

done = [name for line in printed.splitlines() for name in json.loads(line).get("repetitions", [])]
assert done == [f"move{6 * i}" for i in range(10) for _ in range(10)], done
