#!/usr/bin/env python3
"""Times a library in which half of the crossings are refused for what they'd do to a planted foot.

The left foot rests 45 mm higher in every other clip, which is too far for a blend of two frames.
"""
import os
import subprocess
import time

from libraries import write_library

CLIPS, FRAMES = 60, 1800

write_library("gym", 30, (
    ({"name": f"clip{clip}", "repetitions": [{"exercise": f"move{clip}", "start": 900, "end": 930}]},
     [[0, 1700, 0, -100, 900, 0, 100, 900, 0, -100, 45 * (clip % 2), 0, 100, 0, 0]] * FRAMES)
    for clip in range(CLIPS)))

start = time.monotonic()
done = subprocess.run([os.environ["PROGRAM"], "plan", "gym", "move0:2", "move2:2", "move1:1", "--blend", "2"],
                      capture_output=True, text=True)
print(f"refused in {time.monotonic() - start:.1f} s")
assert done.returncode == 1 and "missing transition from move2 to move1" in done.stderr, done
