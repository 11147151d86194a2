# Reviews

## 2027-01-07, at 69dffaa: two bugs

### 1. One repetition that can't be joined to turns a 1 s plan into one or two minutes
The input is the studio's library, where in one take of each of the routine's exercises the actor's
left foot starts 80 mm out, and settles during the first repetition. Nothing else changes.

    python3 demo/make_studio.py tmp/studio > tmp/routine
    python3 - <<'END'
    import csv, json
    takes = [word.split(":")[0] + "_1" for word in open("tmp/routine").read().split()]
    for clip in json.load(open("tmp/studio/library.json"))["clips"]:
        if clip["name"] not in takes: continue
        path, first = f"tmp/studio/{clip['name']}.csv", clip["repetitions"][0]
        header, *rows = csv.reader(open(path))
        x = header.index("left_foot.x")
        for i, row in enumerate(rows[:first["end"]]):
            row[x] = int(row[x]) + round(80 * min(1, (first["end"] - i) / (first["end"] - first["start"])))
        with open(path, "w") as out: csv.writer(out).writerows([header, *rows])
    END
    tmp/main plan tmp/studio $(cat tmp/routine)
    tmp/main plan tmp/studio $(sed 's/:30/:3x10,rest=30,pause=1.5/g' tmp/routine)

| Routine | Before the edit | After it | With those 12 repetitions marked as protected |
|-|-|-|-|
| 12 exercises, each `:30` | 1.1 s | **74 s** | 1.4 s |
| each `:3x10,rest=30,pause=1.5` | 1.2 s | **125 s** | 1.5 s |

**The right answer** is the same plan in a second or two. README.md gives 1 s for this library, and the
ticket for rests says that such a session "should still take only seconds to plan". The last two
columns print the same bytes, so the extra time buys nothing. A shift of 60 mm does it too, and
`standing3:30` alone takes 10 s. Nothing tells the user which take is to blame.

### 2. Poses 3 mm apart have a "missing transition" if the coach lies half on one side
The library is at 30 frames a second, with the joints `head`, `left_hip`, `right_hip`, `left_foot` and
`right_foot`. Clips `a` and `b` each have a repetition of their own name at 30..40, and 70 copies of a row:

    a: 0,200,750,-72,130,0,72,270,0,-50,30,-850,50,130,-850
    b: 0,200,750,-70,128,0,70,272,0,-50,30,-850,50,130,-850

So the hips are rolled by 44° in one and 46° in the other, and the other joints are the same.

**The right answer** to `timeline LIBRARY a:1 b:1` is a sequence with one blend. Each hip is under 3 mm
from its place in the other clip, and the tolerance is 25 mm. The same step from 43° to 44°, or from
46° to 47°, has a distance of 16 and is joined. So is the step from 30° to 44°.

**The program** exits with 1 and `missing transition from a to b`, even with `--tolerance 500`.
`distances LIBRARY a b` prints 4045176. NOTES.md says that lying on one side changes how the coach's
direction is found, but not that two takes of one position may then never join.

### Known gaps, for the owner to decide
- **A short connecting clip may only work one way.** NOTES.md keeps one crossing for each two sections.
  Take a standing coach whose `head.z` is 0 throughout clip `a`, and 80 throughout `b` (34 frames each,
  with a repetition at 12..22). It goes from 50 to 33 over the 36 unmarked frames of `mid`. `b:1 a:1`
  plays through `mid`, but `a:1 b:1` is a missing transition. Yet blends into `mid` at frame 0 and out
  at frame 28 have distances of 2,504 and 2,213, and the limit is 3,125.
- **A lead-in can be empty, with exit code 0 and no warning.** If `a`'s three repetitions are back to
  back after a second of standing, `a:1 --lead-in 3` gets all 3 s. `a:1 b:1 --lead-in 3` starts at the
  third repetition and gets none, so the patient misses the start again. The ticket asks for this.
- **A lead-in can show a protected part,** such as sitting down, during the countdown. This is the open
  question in NOTES.md, and the program does as it says there.
- **A foot can measure differently in the frames just before or after a blend.** Only the blend's own
  frames are tried. It happened in 6 of 8,410 random routines. Four were a foot close to the speed
  limit. In the other two, at `--tolerance 120` with a blend of 1 or 3 frames, a foot at rest measured
  450 and 1,800 mm a second. NOTES.md only mentions rounding, and two blends that are close together.

### What was tried, and was right
- 3,000 random libraries and 11,700 routines, at 4 to 60 frames a second and with several blends and
  tolerances, against a separate model in Python that starts from the output of `joins`. It agreed on
  the cheapest cost, which failure comes first, still stretches, each wait's place and walk, lead-ins,
  `render`'s frames and `timeline`'s rows. No join was protected, changed the recorded feet, led to a
  dead end or was over the tolerance. Distances agreed, up to the rounding of poses.
- Clips that are cut short, doubled or empty, or that have a byte order mark, CRLF, quotes, repeated
  columns, uneven rows or odd numbers. Repeated keys in library.json, and odd names for exercises.
- The edges of `--lead-in`, `--blend`, `--tolerance`, counts, rests, the frame rate and `planted`.
- `render`'s output as a library, a clip that's replaced during a run, and links. A clip that's a link
  out of the library's folder is refused, though with a message about package.stet that won't help a user.
- The unedited studio with 65,535 repetitions, `--blend 1` and `--tolerance 65535`, each in under 6 s.

## 2027-01-07, at 76787a1: one more bug
The code is the same as in the review above, so its two bugs are still there.

### 1. "No place to wait", though the coach stands still for a second on each side of the repetition
The library is one take at 30 frames a second, with a repetition at 30..40 of its 70 frames. Nothing
moves but the head, which leans forward by 10 mm a second.

    mkdir -p tmp/lean
    python3 - <<'END'
    import json
    joints = ["head", "left_hip", "right_hip", "left_foot", "right_foot"]
    clip = {"name": "a", "repetitions": [{"exercise": "a", "start": 30, "end": 40}]}
    json.dump({"frame_rate": 30, "joints": joints, "clips": [clip]}, open("tmp/lean/library.json", "w"))
    with open("tmp/lean/a.csv", "w") as out:
        print(",".join(f"{joint}.{axis}" for joint in joints for axis in "xyz"), file=out)
        for i in range(70): print(f"0,1700,{i // 3},-100,900,0,100,900,0,-100,0,0,100,0,0", file=out)
    END
    tmp/main plan tmp/lean a:2,pause=1

**The right answer** is two repetitions with a wait between them. Both 0..30 and 40..70 are still
stretches, twice as long as they need to be. The coach could play frame 40, wait, and blend from 41 to
22, at a distance of 49. Every blend between the two stretches is within 450, and the limit is 3,125.

**The program** exits with 1 and `no place to wait between a and a, after repetition 1`. So does
`a:2x1,rest=30`, and `--tolerance 500` doesn't help. Yet `a:2` plays, `a:1 --lead-in 3` waits in 0..30,
and with `--blend 7` the pause is played too. NOTES.md's rule 5 allows the refusal, since it only speaks
of the kept joins. But the therapist gets no session, and is told that a take lacks what it plainly has.

It's common where such a take has no other clip to wait in. These are libraries of one squat of 2 to 4 s,
written by `move` and `write_clip` in `demo/make_library.py` with its usual sway and noise:

| Frames of standing on each side | 20, as in the demo | 30 | 39 | 45 | 60 |
|-|-|-|-|-|-|
| Takes that refuse `squat:2,pause=1`, of 200 | **42** | **34** | **30** | 0 | 0 |

With two or three repetitions in the take, and 30 frames around each, none of 200 was refused.

### Known gaps, for the owner to decide
- **The coach slowly turns away.** NOTES.md mentions drifting across the floor, but not turning. In the
  unedited studio, `sitting2:30` turns the seated coach by 25°, and `sitting2:100` by 87°, so they end
  up side-on to the patient and to any chair. Five of the 60 exercises turn by 20° or more in 30
  repetitions, and `standing26:30` moves the coach 181 mm.
- **One hip that's 8 mm out keeps two lying takes apart, at any tolerance.** Take the joints, marks and
  length of the library above, with `0,110,-760,-100,100,0,100,100,0,-120,20,850,120,20,850` in every
  row of `a`. Clip `b` is the same, but its `right_hip.z` is 8. `a:1 b:1` is a missing transition even at
  `--tolerance 500`, though the head and feet are in just the same places. A standing coach is joined with
  40 mm. It follows from README.md's definitions, and the coach isn't on one side as in the earlier bug 2.
  In the studio, 45% of the pairs of lying takes have a direct join, against 95% of the standing ones.
- **A short pause can get the coach up off the floor.** Widen the studio's marks until each unmarked
  stretch is 28 frames, and add a long clip of standing still. `lying4:3` has gaps of half a second. With
  `pause=1.5` they're 14 and 17 s, in which the coach stands up and lies down again, with exit code 0 and
  no warning. The ticket for rests asks for this.
- **A slow movement counts as still, so a wait can look like an exercise.** With the studio's 25 joints
  at 30 frames a second, lower the left wrist, hand, fingers and thumb by 600 mm over a take's first 60
  frames, and mark a repetition at 70..80. In `--lead-in 10` the hand goes down, up 370 mm, down, up
  600 mm and down again. That meets the ticket's definition of a still frame.
- **Nothing says when no foot is ever planted.** If the foot joints are ankles at y = 80 and `planted` is
  left out, a take on two feet is joined to one with a foot 50 mm off the floor. README.md says to raise
  the height, but if that's forgotten, the rule about feet is off without a word.

### What was tried, and was right
- **Which joins are kept,** which the earlier model took on trust. A new one starts from the joint
  positions, and works out poses, feet, sections, every pair's distance, the trial of the feet and dead
  ends by NOTES.md's rules. It gave just what `joins` prints for 1,999 of 2,000 random libraries, with 1.1
  million joins. The other differed in one crossing, from how a blended foot is rounded. They had 5 to 25
  joints in any order, 10 to 240 frames a second, clips of 1 to 2,300 frames, blends of 1 to 81 frames and
  tolerances of 5 to 300, with coaches on their sides and kilometres from the origin. No `plan` on them panicked.
- **Without AVX-512,** under valgrind, the built program printed the same joins for a tenth of those, and
  the same plan for the studio. So did one core, for the studio.
- **The two readers of a clip** gave the same distances or the same refusal for 12,000 files with stray
  bytes, extra columns, numbers of up to eight digits and four kinds of line ending.
- **Other shapes of the studio** each took under 4 s: 108 takes of one exercise, an exercise with both
  standing and seated takes, a sit-to-stand exercise, back-to-back repetitions, unmarked connecting moves,
  a ten-minute idle clip, all 315,000 frames as one clip, a change of exercise at each of 360 repetitions,
  tolerances of 12 to 20 and blends of 30 to 90. With half of each repetition unmarked, it took 9 s.
