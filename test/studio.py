#!/usr/bin/env python3
"""Plans 12 exercises of 30 repetitions from a studio's library, which is the load that's tuned for."""
import json
import os
import subprocess
import sys
import time

MAKE_STUDIO = os.path.join(os.path.dirname(os.path.abspath(__file__)), "..", "demo", "make_studio.py")

routine = subprocess.check_output([sys.executable, MAKE_STUDIO, "studio"], text=True).split()

start = time.monotonic()
printed = subprocess.check_output([os.environ["PROGRAM"], "plan", "studio", *routine], text=True)
print(f"planned in {time.monotonic() - start:.1f} s")

start = time.monotonic()
with_lead_in = subprocess.check_output([os.environ["PROGRAM"], "plan", "studio", *routine, "--lead-in", "600"], text=True)
print(f"planned with a lead-in in {time.monotonic() - start:.1f} s")

# The first play step is split at a wait, and the rest are the same.
first, *others = map(json.loads, printed.splitlines())
before, wait, after, *rest = map(json.loads, with_lead_in.splitlines())
assert rest == others and after["range"]["end"] == first["range"]["end"]
assert first["range"]["start"] - before["range"]["start"] + wait["frames"] == 36_000

done = [name for line in printed.splitlines() for name in json.loads(line).get("repetitions", [])]
assert len(done) == 360 and done == [item.split(":")[0] for item in routine for _ in range(30)], done

start = time.monotonic()
session = [item.replace(":30", ":3x10,rest=30,pause=4") for item in routine]
printed = subprocess.check_output([os.environ["PROGRAM"], "timeline", "studio", *session], text=True)
print(f"planned with rests and pauses in {time.monotonic() - start:.1f} s")

rows = [line.split(",") for line in printed.splitlines()[1:]]
assert [row[3] for row in rows if row[2] == "repetition"] == done
assert [int(row[1]) - int(row[0]) for row in rows if row[2] == "rest"] == [1800] * 35
assert [int(row[1]) - int(row[0]) for row in rows if row[2] == "gap"] == [240] * 324
