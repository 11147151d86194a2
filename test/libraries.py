"""What the scripts share: writing and reading a library, and placing its points as a player would."""
import csv
import json
import math
import os

# The joints that every library has, for a coach who stands at the origin.
LANDMARKS = {"head": (0, 1700, 0), "left_hip": (-100, 900, 0), "right_hip": (100, 900, 0),
             "left_foot": (-100, 0, 0), "right_foot": (100, 0, 0)}
STANDING = [value for point in LANDMARKS.values() for value in point]


def write_library(folder, frame_rate, clips):
    """Each clip is its entry in library.json and its frames, and a frame is a row of numbers.

    A row begins with the landmarks, and any joints after those are given names.
    """
    os.makedirs(folder, exist_ok=True)
    entries = []
    for entry, frames in clips:
        joints = list(LANDMARKS) + [f"extra{i}" for i in range(len(frames[0]) // 3 - len(LANDMARKS))]
        with open(f"{folder}/{entry['name']}.csv", "w") as out:
            writer = csv.writer(out, lineterminator="\n")
            writer.writerow(f"{joint}.{axis}" for joint in joints for axis in "xyz")
            writer.writerows(frames)
        entries.append(entry)
    with open(f"{folder}/library.json", "w") as out:
        json.dump({"frame_rate": frame_rate, "joints": joints, "clips": entries}, out)


def read_library(folder):
    """Returns the joints, and by each clip's name, its frames and its marked parts."""
    manifest = json.load(open(f"{folder}/library.json"))
    joints, clips = manifest["joints"], manifest["clips"]
    return (joints,
            {clip["name"]: parse_frames(open(f"{folder}/{clip['name']}.csv"), joints) for clip in clips},
            {clip["name"]: clip.get("repetitions", []) + clip.get("protected", []) for clip in clips})


def parse_frames(lines, joints):
    return [{joint: [int(row[f"{joint}.{axis}"]) for axis in "xyz"] for joint in joints}
            for row in csv.DictReader(lines)]


def placed(point, where):
    cos, sin = math.cos(math.radians(where["turn"])), math.sin(math.radians(where["turn"]))
    x, y, z = point
    return [x * cos + z * sin + where["x"], y, z * cos - x * sin + where["z"]]
