# Reviews

## 2027-01-07, at 69dffaa: two bugs

### 1. One repetition that can't be joined to turns a 1 s plan into one or two minutes
The input is the studio's library, where in one take of each of the routine's exercises the actor's
left foot starts 80 mm out, and settles during the first repetition. Nothing else changes.

    python3 demo/make_studio.py tmp/studio > tmp/routine
    python3 - <<'END'
    import csv, json
    takes = [word.split(":")[0] + "_1" for word in open("tmp/routine").read().split()]
    for clip in json.load(open("tmp/studio/library.json"))["clips"]:
        if clip["name"] not in takes: continue
        path, first = f"tmp/studio/{clip['name']}.csv", clip["repetitions"][0]
        header, *rows = csv.reader(open(path))
        x = header.index("left_foot.x")
        for i, row in enumerate(rows[:first["end"]]):
            row[x] = int(row[x]) + round(80 * min(1, (first["end"] - i) / (first["end"] - first["start"])))
        with open(path, "w") as out: csv.writer(out).writerows([header, *rows])
    END
    tmp/main plan tmp/studio $(cat tmp/routine)
    tmp/main plan tmp/studio $(sed 's/:30/:3x10,rest=30,pause=1.5/g' tmp/routine)

| Routine | Before the edit | After it | With those 12 repetitions marked as protected |
|-|-|-|-|
| 12 exercises, each `:30` | 1.1 s | **74 s** | 1.4 s |
| each `:3x10,rest=30,pause=1.5` | 1.2 s | **125 s** | 1.5 s |

**The right answer** is the same plan in a second or two. README.md gives 1 s for this library, and the
ticket for rests says that such a session "should still take only seconds to plan". The last two
columns print the same bytes, so the extra time buys nothing. A shift of 60 mm does it too, and
`standing3:30` alone takes 10 s. Nothing tells the user which take is to blame.

### 2. Poses 3 mm apart have a "missing transition" if the coach lies half on one side
The library is at 30 frames a second, with the joints `head`, `left_hip`, `right_hip`, `left_foot` and
`right_foot`. Clips `a` and `b` each have a repetition of their own name at 30..40, and 70 copies of a row:

    a: 0,200,750,-72,130,0,72,270,0,-50,30,-850,50,130,-850
    b: 0,200,750,-70,128,0,70,272,0,-50,30,-850,50,130,-850

So the hips are rolled by 44° in one and 46° in the other, and the other joints are the same.

**The right answer** to `timeline LIBRARY a:1 b:1` is a sequence with one blend. Each hip is under 3 mm
from its place in the other clip, and the tolerance is 25 mm. The same step from 43° to 44°, or from
46° to 47°, has a distance of 16 and is joined. So is the step from 30° to 44°.

**The program** exits with 1 and `missing transition from a to b`, even with `--tolerance 500`.
`distances LIBRARY a b` prints 4045176. NOTES.md says that lying on one side changes how the coach's
direction is found, but not that two takes of one position may then never join.

### Known gaps, for the owner to decide
- **A short connecting clip may only work one way.** NOTES.md keeps one crossing for each two sections.
  Take a standing coach whose `head.z` is 0 throughout clip `a`, and 80 throughout `b` (34 frames each,
  with a repetition at 12..22). It goes from 50 to 33 over the 36 unmarked frames of `mid`. `b:1 a:1`
  plays through `mid`, but `a:1 b:1` is a missing transition. Yet blends into `mid` at frame 0 and out
  at frame 28 have distances of 2,504 and 2,213, and the limit is 3,125.
- **A lead-in can be empty, with exit code 0 and no warning.** If `a`'s three repetitions are back to
  back after a second of standing, `a:1 --lead-in 3` gets all 3 s. `a:1 b:1 --lead-in 3` starts at the
  third repetition and gets none, so the patient misses the start again. The ticket asks for this.
- **A lead-in can show a protected part,** such as sitting down, during the countdown. This is the open
  question in NOTES.md, and the program does as it says there.
- **A foot can measure differently in the frames just before or after a blend.** Only the blend's own
  frames are tried. It happened in 6 of 8,410 random routines. Four were a foot close to the speed
  limit. In the other two, at `--tolerance 120` with a blend of 1 or 3 frames, a foot at rest measured
  450 and 1,800 mm a second. NOTES.md only mentions rounding, and two blends that are close together.

### What was tried, and was right
- 3,000 random libraries and 11,700 routines, at 4 to 60 frames a second and with several blends and
  tolerances, against a separate model in Python that starts from the output of `joins`. It agreed on
  the cheapest cost, which failure comes first, still stretches, each wait's place and walk, lead-ins,
  `render`'s frames and `timeline`'s rows. No join was protected, changed the recorded feet, led to a
  dead end or was over the tolerance. Distances agreed, up to the rounding of poses.
- Clips that are cut short, doubled or empty, or that have a byte order mark, CRLF, quotes, repeated
  columns, uneven rows or odd numbers. Repeated keys in library.json, and odd names for exercises.
- The edges of `--lead-in`, `--blend`, `--tolerance`, counts, rests, the frame rate and `planted`.
- `render`'s output as a library, a clip that's replaced during a run, and links. A clip that's a link
  out of the library's folder is refused, though with a message about package.stet that won't help a user.
- The unedited studio with 65,535 repetitions, `--blend 1` and `--tolerance 65535`, each in under 6 s.
