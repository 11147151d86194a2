#!/usr/bin/env python3
"""Plans 12 exercises of 30 repetitions from a studio's library, which is the load that's tuned for."""
import json
import os
import subprocess
import sys
import time

MAKE_STUDIO = os.path.join(os.path.dirname(os.path.abspath(__file__)), "..", "demo", "make_studio.py")

routine = subprocess.check_output([sys.executable, MAKE_STUDIO, "studio"], text=True).split()

start = time.monotonic()
printed = subprocess.check_output([os.environ["PROGRAM"], "plan", "studio", *routine], text=True)
print(f"planned in {time.monotonic() - start:.1f} s")

done = [name for line in printed.splitlines() for name in json.loads(line).get("repetitions", [])]
assert len(done) == 360 and done == [item.split(":")[0] for item in routine for _ in range(30)], done
