# Smooth joins

`smooth-joins` lets the on-screen coach of a rehabilitation game flow from one exercise to the next, in
whatever order a therapist chooses. You give it a folder of recorded animations and a routine of sets
and rests. It finds where the recordings look alike enough to switch between them, and prints what to
play. If the routine can't be played smoothly, it names the transition that's missing.

## Planning a session

First build the program, and make the demo's library of stick-figure exercises:

    stet build -o tmp/smooth-joins
    python3 demo/make_library.py tmp/gym

Say that a therapist wants two sets of two squats, with 1.5 seconds between squats and 30 seconds
between sets. A minute's rest and two knee extensions follow, and the game needs three seconds to count
down first.

    $ tmp/smooth-joins timeline tmp/gym squat:2x2,pause=1.5,rest=30 rest=60 knee_extension:2 --lead-in 3
    start,end,kind,exercise,set,repetition
    0,90,lead_in,squat,1,1
    90,162,repetition,squat,1,1
    162,207,gap,squat,1,2
    207,279,repetition,squat,1,2
    279,1179,rest,squat,2,1
    1179,1251,repetition,squat,2,1
    1251,1296,gap,squat,2,2
    1296,1368,repetition,squat,2,2
    1368,3168,rest,knee_extension,1,1
    3168,3240,repetition,knee_extension,1,1
    3240,3260,gap,knee_extension,1,2
    3260,3332,repetition,knee_extension,1,2

The numbers are frames, and this library has 30 a second. The coach sits down during the minute's rest,
since knee extensions are done on a chair. Put `plan` in place of `timeline` to get the steps for a game
to play, or `render` to get the joint positions of all 3,332 frames.

Nothing in the demo gets the coach down to the floor, so a routine that ends with a bridge is refused:

    $ tmp/smooth-joins plan tmp/gym squat:2 bridge:1
    smooth-joins: missing transition from squat to bridge, after repetition 2: nothing leads smoothly from frame 92 of squat to frame 20 of bridge

## How it works

- A **clip**, or take, is one animation. You mark its **repetitions**, and any **protected parts**, such
  as sitting down, that mustn't be interrupted. All of its other frames are **unmarked**. One marked
  repetition is a **recording** of its exercise, and may be played many times.
- A **blend** fades from a few unmarked frames into a few others. A **crossing** is a pair of places
  that look alike enough to be blended, and a **join** is a crossing that's taken in one direction.
- A **dead end** is anywhere from which the joins don't let the coach go on doing repetitions for ever,
  such as a clip that ends in a pose that no other has.
- The program keeps only the best of the crossings that are near each other, and drops the joins that
  lead to dead ends. Those that are left are the **kept joins**.
- A **way** is all that's played between two repetitions. It may have several blends, and pass through
  other clips. The program chooses the ways that take the least time in all, but it counts each blend as
  one to three seconds more, by how rough it is.
- A **still stretch** is half a second or more of unmarked frames in which the coach hardly moves. The
  coach **waits** by playing one forward and backward.

## Commands

| Command | Prints |
|-|-|
| `plan LIBRARY ROUTINE...` | the sequence, as JSON with a step on each line |
| `render LIBRARY ROUTINE...` | the same sequence played out, in a clip's format |
| `timeline LIBRARY ROUTINE...` | when the lead-in, each repetition and each rest come in those frames, as CSV |
| `joins LIBRARY` | the joins that are kept, as CSV |
| `distances LIBRARY CLIP CLIP` | the distance from each frame of one clip (a row) to each frame of another |

The first four take `--blend FRAMES`, which is how long a blend lasts, and `--tolerance MM`, which is
how much two blended poses may differ. Those are a quarter of a second and 25 by default. The first
three take `--lead-in SECONDS`, which is 0 by default. The exit code is 1 for a missing transition or no
place to wait, 2 for a mistake in the library or the command line, and 3 if output was lost.

## A routine

- `squat:3x10` is three sets of ten, and `lunge:10` is one set.
- In `squat:3x10,rest=30,pause=1.5`, the pause comes between the repetitions of a set, and the rest
  follows each set but the routine's last. They may come in either order, and are 0 by default.
- `rest=60` between two exercises replaces the rest there.
- Times are in seconds, with at most one decimal place, and are rounded up to whole frames.

For a rest or a pause above 0, the way between the two repetitions has to play a frame of a still
stretch, outside any blend. If the way is shorter than the time asked for, the coach waits for the
difference, just after the first such frame. If the kept joins can't play the routine, every single
blend from the one repetition to the other is tried too. If there are ways but none will do, the command
says that there's "no place to wait", and after which repetition.

## A lead-in

`--lead-in 3` shows the coach for three seconds before the first repetition, so that a game can count
down. The time is written and rounded like a rest.

The sequence starts that much earlier in its first repetition's clip, with no blend. It can't go back
past the clip's start or into another repetition, or begin inside a protected part. Where that leaves it
short, the coach waits for the difference, just after the lead-in's first frame that's in a still
stretch. With no such frame, the lead-in is just shorter. It never makes a routine fail, and doesn't
change what's played from the first repetition on.

## A library

A library is a folder with a `library.json`:

    {
      "frame_rate": 30,
      "joints": ["head", "left_hip", "right_hip", "left_foot", "right_foot", "left_hand"],
      "planted": {"max_height": 50, "max_speed": 300},
      "clips": [
        {"name": "squat", "repetitions": [{"exercise": "squat", "start": 20, "end": 92}]},
        {"name": "sit_down", "protected": [{"start": 20, "end": 92}]}
      ]
    }

- Each clip is in `NAME.csv`, with a row for each frame, and columns `head.x`, `head.y`, `head.z` and so
  on. Positions are whole millimetres, y points up, and the floor is y = 0.
- The first five joints above are required. List any others that should be compared.
- Frames count from 0, and a range leaves out its `end`. Repetitions and protected parts are only played
  whole, and mustn't overlap. Joins go in the unmarked frames, so leave at least a blend's worth
  wherever a clip is to be entered or left.
- A foot is planted while it's no higher than `max_height` mm and no faster than `max_speed` mm a
  second. `planted` is optional, and those are its defaults. Raise the height if the joint is an ankle.

A pose is each joint's position, and how far it moves in a tenth of a second, relative to where the
coach stands and faces. The distance between two poses is the sum of their squared differences. Two
ranges can be blended if no pair of their frames is farther apart than tolerance² × joints, and the same
feet are planted in both ranges and in the frames that blending them makes. Whatever the tolerance, a
blend may drag the planted feet at most half as far as a planted foot may move in that time, which is 45
mm by default at 30 frames a second.

A coach is lying if their head and hips are further apart along the floor than either is above the other
or above a foot, or if their hips are rolled by more than 45°. A lying coach faces along the line from
hips to head, however they're rolled. Any other faces square to the line between their hips.

A frame is still if it's unmarked, each foot that's low enough to be planted is planted, and the squares
of its pose's movements add up to at most a quarter of tolerance² × joints. A still stretch is a whole
run of still frames with the same feet planted, of at least half a second and two frames.

## A sequence

`plan` prints three kinds of step. The first plays a range of a clip, and the second blends two ranges.

    {"type":"play","range":{"clip":"squat","start":20,"end":196,"turn":0,"x":0,"z":0},"repetitions":["squat","squat"]}
    {"type":"blend","from":{"clip":"squat","start":196,"end":204,"turn":0,"x":0,"z":0},"to":{"clip":"sit_down","start":1,"end":9,"turn":2.8139,"x":2568.2,"z":1730.3}}

To place a range, turn it about the y axis by `turn` degrees (from z toward x), and then add `x` and
`z`. Frame i of a blend of n frames takes (i + 1) / (n + 1) of `to`, and the rest of `from`.

A blend within one clip has the same `turn`, `x` and `z` on both sides if those, left as they were
recorded, are within the tolerance and meet the rules for planted feet. Any other blend puts `to` where
the coach stands and faces as `from` begins.

The third kind of step is a wait.

    {"type":"wait","range":{"clip":"squat","start":92,"end":112,"turn":0,"x":0,"z":0},"after":92,"frames":25}

A wait's range is a whole still stretch. Imagine walking forward through it from the frame `after`,
turning back at each end. Frame i of a wait of n frames, counting from 1, is min(i, n − i) frames along
that walk, so the wait ends on the frame that it left.

## A timeline

`timeline` prints a row for each repetition, and one for any frames between two, which names the second.
That one is a `rest` if a rest above 0 was asked for, and otherwise a `gap`. A lead-in that has any
frames is the first row, of kind `lead_in`, and names the first repetition. `start` and `end` count
`render`'s frames from 0, leaving out `end`. Sets count from 1 in each item, and repetitions in each
set.

## Limits

Some routines are refused though they look playable:
- A short connecting clip may work in one direction only, since only the best of the crossings that are
  near each other is kept.
- A recording that ends in a dead end is never played, with or without a rest, even as a routine's last.
- Two close poses are kept apart if they're on either side of where lying starts. That's a coach on the
  floor who's propped up at about 40°, or one who's propped higher with their hips rolled by about 45°.
  Leaning forward is safe, if the right hip is toward +x when the coach faces +z, as in the demos. With
  mirrored axes, leaning back is.
- Two lying poses are kept apart if they differ sideways by about 30 mm at the head, or 15 mm at both
  hips, while their feet are planted and their legs straight. Lining those up would drag the feet too
  far.

Some routines are played, but may surprise you:
- A lead-in can be short or empty, with no warning. It only uses what comes before the recording that's
  played first, even if another recording of that exercise has more room.
- A short pause can take a long way round to somewhere to wait. The coach may even get up off the floor
  for it.
- A slow movement counts as still, so a wait can look like an exercise.
- A foot can measure differently just before or after a blend, since only the blend's own frames are
  tried. One that's close to the limits can also do so from rounding, or where two blends come within a
  twentieth of a second. One that shakes within a tenth of a second may seem too fast where a wait turns
  back.
- Nothing warns when no foot is ever planted, and the rules about feet then protect nothing. That
  happens if the foot joints are ankles and `max_height` isn't raised.

Some numbers have a largest size:
- An item of a routine has 1 to 65,535 repetitions in all, and a time is 0 to 600 seconds.
- A blend is 1 to 1,000 frames, and a frame rate is a whole number up to 1,000.
- A frame is refused if the squares of its pose's values add up to 2^30 or more, which takes 25 joints
  that are each over 6 m from the coach's spot on the floor.

Some libraries take more time or memory than the next section shows:
- Each two clips that can be joined take about 160 bytes, so 3,000 short clips that all join take 740
  MB.
- An hour of animation takes about 4 s if half of its crossings are refused for what they'd do to the
  feet (`test/feet.py`).
- Before a rest is refused, every blend that could serve it is tried. That takes 8 s if there are five
  minutes of standing on each side, and the feet rule them all out.
- `render` holds all of a wait's frames in memory at once, which takes 25 MB for ten minutes of 25
  joints at 60 frames a second.

## Speed

The whole library is compared on every run, however little of it a routine needs. These are times for
`plan`, on four cores with AVX-512:

| Library | Frames | Time | Memory |
|-|-|-|-|
| A studio's, with 12 exercises of 30 repetitions (`demo/make_studio.py`) | 315,000 | 1 s | 48 MB |
| An hour in which nearly any frame can join any other (`test/hour.py`) | 108,000 | 1.2 s | 40 MB |
| A third of the studio's takes, with most of their movement left unmarked | 105,000 | 1.3 s | 45 MB |

For the studio, four fifths of that is comparing 4 billion pairs of frames, which grows with the square
of the unmarked frames. With only AVX2 the plan takes 3.5 s. The clips that a sequence uses are read a
second time, and their positions are kept, so a routine of all 60 exercises takes 54 MB. Clips are read
fastest if their rows have no quotes or spaces.

Rests and pauses add up to a fifth of a second to the studio's plan, or under a second if only one of
its clips is still enough to wait in. A lead-in adds under a tenth of a second.

A badly started take, whose first repetition is hard or impossible to join to, makes little difference.
Twelve of those add a tenth of a second (`test/bad_takes.py`), and all 180 add under half a second.

## What's proved and what's tested

A proof covers every input, and a test covers only those that were tried. The proofs begin once the
clips have been read and each frame's pose and planted feet are known. They're about what is printed, so
they don't rule out a crash, or the refusal of a routine that could be played.

### Checked on every run

The search for a sequence isn't proved. Instead, `plan`, `render` and `timeline` check its answer before
they print anything, and crash if it's wrong. Those checks are proved, so you can rely on these in any
output:

- **The coach does just the routine's repetitions,** in order, and stops at the end of the last.
- **Nothing that you marked is interrupted.** Each repetition and protected part is played whole or not
  at all, and no blend or wait uses a frame of one.
- **A blend is smooth.** It has the right length, each pair of its poses is within the tolerance, and it
  drags the planted feet no further than is allowed. This takes its two sides as lined up on the floor.
- **A blend or a wait only uses frames that were recorded with the same feet planted.**
- **A rest or a pause is never shorter than was asked for, and a lead-in is never longer.** Wherever the
  coach waits, the time is exact, once it's rounded up to whole frames.

`joins` checks that each join it prints has no marked frame, and the same feet planted on both sides.

### Proved

- **The marks are yours.** Each clip has just the repetitions and protected parts that were read from
  library.json.
- **No frame is skipped.** Each step starts at the frame where the last one stopped. A wait stays in its
  stretch, ends on the frame that it left, and is put in the same place as the steps on each side of it.
- **The three commands print the steps that were checked.** `plan` has a line for each, with its clips,
  frames and repetitions. `render` has a row for each of their frames. `timeline`'s rows cover each of
  those frames once, in order, and a repetition's row has just the frames that play it.
- **The fast distances are exact.** The vector code gives the same distance as a plain loop, with or
  without AVX-512, and it always fits in 32 bits. When it looks for joins, it only marks a pair as too
  far apart instead if the distance is too large to store, or the planted feet would be dragged too far.
- **The shortcuts lose nothing.** Skipping whole groups of frames as too far apart never skips a blend
  that's within the tolerance, and every unmarked place with the same feet planted throughout is listed
  as a start for a blend.
- **A blend's settings are as this page says.** That goes for its length, its limits on distance and on
  dragging the feet, and the one to three seconds that it counts for.

### Only tested

- **Reading the input.** That includes the library, the routine, which time goes before which
  repetition, and working out poses and planted feet. The checks above trust all of that.
- **That no good join is lost,** that `joins` lists only smooth ones, and that just the dead ends are
  removed. Random libraries are compared with slow versions that try every pair of frames.
- **That a playable routine is played,** in the cheapest way, and that a refusal names the first
  failure. That includes a rest or a pause that any one blend would serve. These are compared with slow
  versions too.
- **That the frames which a blend makes keep their feet planted.** Every blend has to pass a trial of
  that on every run, but the trial itself is only tested, by playing joins and measuring their feet.
- **Where the coach waits.** That covers which frames are still, that a rest or a pause passes through
  some, that the wait comes at the first, and how it walks through its stretch.
- **That a lead-in is as long as its clip allows,** has no blend, makes no routine fail and changes
  nothing after it. The step that picks its first frame is proved to pick the earliest that's allowed,
  but the check on every run would pass an empty lead-in.
- **Every position.** That covers `turn`, `x` and `z`, and moving and mixing the joints in `render`. A
  blend that's found to fit as it was recorded is proved to be left in place, but only tests show that
  it really fits.
- **That two takes of a coach who lies flat have close poses,** at every roll, if they're a few
  millimetres apart.
- **The rest of what's printed.** That's the timeline's set and repetition numbers, how numbers and
  names are written as CSV, and the output of `joins` and `distances`. A script compares the built
  program's distances with a plain sum.

`stet prove` runs the proofs, and `stet test --scripts` runs the tests. NOTES.md has the finer rules.
