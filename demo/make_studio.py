"""Writes a studio's library, which is the load to time: python3 demo/make_studio.py FOLDER [TAKES]

It has three takes each of 60 exercises, and of the moves between standing, sitting and lying. That's
about 300,000 frames of 25 joints, in 100 MB. It prints a routine of 12 exercises to plan.
"""
import json
import math
import multiprocessing
import os
import random
import sys

FRAME_RATE = 60
STANCE = 10 / math.sqrt(3)  # In mm along each axis, which is 10 mm for a joint.
NOISE = 2


def body(spine, **right_side):
    pose = dict(zip(["pelvis", "spine", "chest", "neck", "head"], spine))
    for joint, (x, y, z) in right_side.items():
        pose["left_" + joint] = (-x, y, z)
        pose["right_" + joint] = (x, y, z)
    return pose


POSITIONS = {
    "standing": body(
        [(0, 950, 0), (0, 1130, 0), (0, 1330, 0), (0, 1520, 0), (0, 1680, 0)],
        shoulder=(190, 1450, 0), elbow=(220, 1150, 0), wrist=(230, 920, 20), hand=(230, 850, 30),
        fingers=(230, 780, 40), thumb=(200, 830, 60),
        hip=(100, 920, 0), knee=(110, 500, 10), ankle=(120, 80, -60), foot=(120, 20, 40)),
    "sitting": body(
        [(0, 550, -420), (0, 730, -420), (0, 930, -410), (0, 1120, -400), (0, 1280, -380)],
        shoulder=(190, 1050, -400), elbow=(220, 760, -360), wrist=(180, 630, -180), hand=(170, 600, -120),
        fingers=(160, 590, -50), thumb=(130, 610, -100),
        hip=(100, 520, -420), knee=(120, 500, 0), ankle=(120, 80, -60), foot=(120, 20, 40)),
    "lying": body(
        [(0, 100, -30), (0, 100, -210), (0, 110, -410), (0, 100, -600), (0, 110, -760)],
        shoulder=(190, 90, -530), elbow=(260, 50, -240), wrist=(280, 40, -10), hand=(280, 40, 60),
        fingers=(280, 30, 130), thumb=(250, 40, 80),
        hip=(100, 100, 0), knee=(110, 430, 260), ankle=(120, 80, 450), foot=(120, 20, 550)),
}
JOINTS = list(POSITIONS["standing"])
EXERCISES = {"standing": 36, "sitting": 12, "lying": 12}
ROUTINE = ["standing3", "standing17", "standing8", "sitting2", "sitting9", "lying4", "lying11", "lying0",
           "standing30", "standing21", "sitting5", "standing12"]


def flat(pose):
    return [value for joint in JOINTS for value in pose[joint]]


def peak_of(exercise, position):
    """The pose halfway through a repetition. The feet stay where they are."""
    rng = random.Random(exercise)
    return flat({joint: point if "foot" in joint or "ankle" in joint
                 else (point[0] + rng.uniform(-60, 60), point[1] + rng.uniform(0, 250), point[2] + rng.uniform(-200, 200))
                 for joint, point in POSITIONS[position].items()})


def write_take(folder, name, exercise, first, peak, last):
    rng = random.Random(name)
    frames, parts = [], []

    def rest(pose):
        frames.extend([pose] * round(FRAME_RATE * rng.uniform(1, 3)))

    rest(first)
    for _ in range(5 if exercise else 1):
        start, length = len(frames), round(FRAME_RATE * rng.uniform(2.5, 4))
        for i in range(length):
            t = (1 - math.cos((math.tau if exercise else math.pi) * i / length)) / 2
            frames.append([p + t * (q - p) for p, q in zip(first, peak)])
        parts.append({"start": start, "end": len(frames)})
        rest(last)

    angle, east, north = rng.uniform(0, math.tau), rng.uniform(-2000, 2000), rng.uniform(-2000, 2000)
    cos, sin = math.cos(angle), math.sin(angle)
    stance = [rng.gauss(0, STANCE) for _ in first]
    sways = [(rng.uniform(0, math.tau), math.tau / (FRAME_RATE * rng.uniform(3, 6))) for _ in "xz"]
    with open(os.path.join(folder, name + ".csv"), "w") as out:
        print(",".join(f"{joint}.{axis}" for joint in JOINTS for axis in "xyz"), file=out)
        for i, frame in enumerate(frames):
            lean_x, lean_z = (0.006 * math.sin(phase + i * speed) for phase, speed in sways)
            row = []
            for at in range(0, len(frame), 3):
                y = frame[at + 1] + stance[at + 1]
                x, z = frame[at] + stance[at] + lean_x * y, frame[at + 2] + stance[at + 2] + lean_z * y
                row += [x * cos + z * sin + east, y, z * cos - x * sin + north]
            print(",".join([str(round(value + rng.gauss(0, NOISE))) for value in row]), file=out)

    if exercise:
        return {"name": name, "repetitions": [{"exercise": exercise, **part} for part in parts]}
    return {"name": name, "protected": parts}


def main(folder, takes):
    os.makedirs(folder, exist_ok=True)
    moves = []
    for position, count in EXERCISES.items():
        pose = flat(POSITIONS[position])
        for exercise in (f"{position}{i}" for i in range(count)):
            moves.append((exercise, exercise, pose, peak_of(exercise, position), pose))
        for other in POSITIONS:
            if other != position:
                moves.append((f"{position}_to_{other}", None, pose, flat(POSITIONS[other]), flat(POSITIONS[other])))

    jobs = [(folder, f"{name}_{take}", *move) for take in range(1, takes + 1) for name, *move in moves]
    with multiprocessing.Pool() as pool:
        clips = pool.starmap(write_take, jobs)
    with open(os.path.join(folder, "library.json"), "w") as out:
        json.dump({"frame_rate": FRAME_RATE, "joints": JOINTS, "clips": clips}, out, indent=2)
    print(*(f"{exercise}:30" for exercise in ROUTINE))


if __name__ == "__main__":
    main(sys.argv[1], int(sys.argv[2]) if len(sys.argv) > 2 else 3)
