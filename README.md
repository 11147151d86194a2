# Smooth joins

`smooth-joins` lets an on-screen coach flow between exercises in any order. It compares the frames
of a library of animations by pose and speed, keeps the best crossing points, and removes those that
lead to dead ends. Given a routine, it prints the clip ranges, blends and waits that play it, or names
the transition that's missing.

    stet build -o tmp/smooth-joins
    python3 demo/make_library.py tmp/gym
    tmp/smooth-joins plan tmp/gym squat:2 knee_extension:1 lunge:3
    tmp/smooth-joins plan tmp/gym squat:2 bridge:1

The first routine sits the coach down and stands them up again on the way. The second fails:

    smooth-joins: missing transition from squat to bridge, after repetition 2: nothing leads smoothly from frame 92 of squat to frame 20 of bridge

| Command | Prints |
|-|-|
| `plan LIBRARY ROUTINE...` | the sequence, as JSON with a step on each line |
| `render LIBRARY ROUTINE...` | the same sequence played out, in a clip's format |
| `timeline LIBRARY ROUTINE...` | when the lead-in, each repetition and each rest come in those frames, as CSV |
| `joins LIBRARY` | the joins that are kept, as CSV |
| `distances LIBRARY CLIP CLIP` | the distance from each frame of one clip (a row) to each frame of another |

The first four take `--blend FRAMES`, which is a quarter of a second by default, and
`--tolerance MM`, which is 25. The first three take `--lead-in SECONDS`, which is 0. The exit code is 1
for a missing transition or no place to wait, 2 for a mistake in the library or the command line, and
3 if output was lost.

## A routine

    tmp/smooth-joins timeline tmp/gym squat:3x10,rest=30,pause=1.5 rest=60 lunge:10

- `squat:3x10` is three sets of ten, and `lunge:10` is one set. An item has 1 to 65,535 repetitions in all.
- `pause` comes between the repetitions of a set, and `rest` follows each set but the routine's last.
  They may come in either order, and are 0 by default.
- `rest=60` between two exercises replaces the rest there.
- Times are 0 to 600 seconds, with at most one decimal place, and are rounded up to whole frames.

For a rest or a pause above 0, the way between the two repetitions has to play a frame of a still
stretch, outside any blend. If the way is shorter than the time asked for, the coach waits for the
difference, just after the first such frame. If the kept joins can't play the routine, every single blend
from the one repetition to the other is tried too. If there are ways but none will do, the command fails:

    smooth-joins: no place to wait between squat and lunge, after repetition 10

## A lead-in

    tmp/smooth-joins timeline tmp/gym squat:10 --lead-in 3

This shows the coach for three seconds before the first repetition, so that a game can count down. The
time is written and rounded like a rest.

The sequence starts that much earlier in its first repetition's clip, with no blend. It can't go back
past the clip's start or into another repetition, or begin inside a protected part. Where that leaves
it short, the coach waits for the difference, just after the lead-in's first frame that's in a still
stretch. With no such frame, the lead-in is just shorter. It never makes a routine fail, and doesn't
change what's played from the first repetition on.

## A library

A library is a folder with a `library.json`:

    {
      "frame_rate": 30,
      "joints": ["head", "left_hip", "right_hip", "left_foot", "right_foot", "left_hand"],
      "planted": {"max_height": 50, "max_speed": 300},
      "clips": [
        {"name": "squat", "repetitions": [{"exercise": "squat", "start": 20, "end": 92}]},
        {"name": "sit_down", "protected": [{"start": 20, "end": 92}]}
      ]
    }

- Each clip is in `NAME.csv`, with a row for each frame, and columns `head.x`, `head.y`, `head.z`
  and so on. Positions are whole millimetres, y points up, and the floor is y = 0.
- The first five joints above are required. List any others that should be compared.
- Frames count from 0, and a range leaves out its `end`. Repetitions and protected parts are only
  played whole, and mustn't overlap. Joins go in the unmarked frames, so leave some on each side.
- A foot is planted while it's no higher than `max_height` mm and no faster than `max_speed` mm a
  second. `planted` is optional, and those are its defaults. Raise the height if the joint is an ankle.

A pose is each joint's position, and how far it moves in a tenth of a second, relative to where the
coach stands and faces. The distance between two poses is the sum of their squared differences. Two
stretches can be blended if no pair of their frames is farther apart than tolerance² × joints,
and the same feet are planted in both stretches and in the frames that blending them makes.

A coach is lying if their head and hips are further apart along the floor than either is above the other
or above a foot, or if their hips are rolled by more than 45°. A lying coach faces along the line from
hips to head, however they're rolled. Any other faces square to the line between their hips. No rule
suits every pose, and this one still keeps these close poses apart:
- two on either side of where lying starts. That's a coach on the floor who's propped up at about 40°,
  or one who's propped higher with their hips rolled by about 45°. Leaning forward is safe, if the right
  hip is toward +x when the coach faces +z, as in the demos. With mirrored axes, leaning back is.
- two lying ones that differ sideways by about 30 mm at the head, or 15 mm at both hips, if their feet are
  planted and their legs straight. Lining those up would drag the feet too far.

A frame is still if it's unmarked, each foot that's low enough to be planted is planted, and the
squares of its pose's movements add up to at most a quarter of tolerance² × joints. A still stretch
is a whole run of still frames with the same feet planted, of at least half a second and two frames.

## A sequence

    {"type":"play","range":{"clip":"squat","start":20,"end":196,"turn":0,"x":0,"z":0},"repetitions":["squat","squat"]}
    {"type":"blend","from":{"clip":"squat","start":196,"end":204,"turn":0,"x":0,"z":0},"to":{"clip":"sit_down","start":1,"end":9,"turn":2.8139,"x":2568.2,"z":1730.3}}

To place a range, turn it about the y axis by `turn` degrees (from z toward x), and then add `x` and
`z`. Frame i of a blend of n frames takes (i + 1) / (n + 1) of `to`, and the rest of `from`.

A blend within one clip has the same `turn`, `x` and `z` on both sides if those, left as they were
recorded, are within the tolerance and meet the rules for planted feet. Any other blend puts `to` where
the coach stands and faces as `from` begins.

    {"type":"wait","range":{"clip":"squat","start":92,"end":112,"turn":0,"x":0,"z":0},"after":92,"frames":25}

A wait's range is a whole still stretch. Imagine walking forward through it from the frame `after`,
turning back at each end. Frame i of a wait of n frames, counting from 1, is min(i, n − i) frames
along that walk, so the wait ends on the frame that it left.

## A timeline

    start,end,kind,exercise,set,repetition
    0,72,repetition,squat,1,1
    72,117,gap,squat,1,2
    117,189,repetition,squat,1,2

There's a row for each repetition, and one for any frames between two, which names the second. That
one is a `rest` if a rest above 0 was asked for, and otherwise a `gap`. A lead-in that has any frames is
the first row, of kind `lead_in`, and names the first repetition. `start` and `end` count `render`'s
frames from 0, leaving out `end`. Sets count from 1 in each item, and repetitions in each set.

## Speed

These are times for `plan`, on four cores with AVX-512:

| Library | Frames | Time | Memory |
|-|-|-|-|
| A studio's, with 12 exercises of 30 repetitions (`demo/make_studio.py`) | 315,000 | 1 s | 48 MB |
| An hour in which nearly any frame can join any other (`test/hour.py`) | 108,000 | 1.2 s | 40 MB |
| A third of the studio's takes, with most of their movement left unmarked | 105,000 | 1.3 s | 45 MB |

For the studio, four fifths of that is comparing 4 billion pairs of frames, which grows with the
square of the unmarked frames. With only AVX2 the plan takes 3.5 s. The clips that a sequence uses are
read a second time, and their positions are kept, so a routine of all 60 exercises takes 54 MB. Clips
are read fastest if their rows have no quotes or spaces.

Rests and pauses add up to a fifth of a second to the studio's plan, or under a second if only one of
its clips is still enough to wait in. `render` holds all of a wait's frames in memory at once, which
takes 25 MB for ten minutes of the studio's. A lead-in adds under a tenth of a second to its plan.

A badly started take, whose first repetition is hard or impossible to join to, makes little difference.
Twelve of those add a tenth of a second (`test/bad_takes.py`), and all 180 add under half a second.

Three kinds of library cost more. Each two clips that can be joined take about 160 bytes, so 3,000 short
clips that all join take 740 MB. An hour takes about 4 s if half of its crossings are refused for
what they'd do to the feet (`test/feet.py`). And before a rest is refused, every blend that could serve it
is tried. That takes 8 s if there are five minutes of standing on each side, and the feet rule them all out.

## What's proved and what's tested

The proofs start from the clips as they were read, with each frame's pose and planted feet. Each
clip is proved to have just the repetitions and protected parts that were read from library.json. The
proofs don't rule out a panic, or a refusal of a routine that could be played.

**Checked on every run.** `plan`, `render` and `timeline` print nothing until three checks pass. If
one doesn't, that's a bug in the search, and the program panics. They're proved to accept a sequence exactly when:
- no frame on either side of a blend is in a repetition or a protected part
- every frame on both sides of a blend has the same feet planted
- every range is inside its clip, and plays each repetition or protected part whole or not at all
- the repetitions that it plays are exactly the routine's, in order
- every blend has the right length, each pair of its poses is within the tolerance, and it drags the
  planted feet at most half as far as a planted foot may move in that time. This check works the poses
  out again from the clips' files, and compares them with plain loops.
- every blend passes a trial that mixes its feet and sees which are planted. The trial leaves out the
  frames just before and after the blend. The search uses it too, and that it's right is only tested.
- every wait follows a frame of its stretch, and the coach goes on from the next. The stretch has two
  frames or more, none in a repetition or a protected part, and all recorded with the same feet planted.
- the time between two repetitions is never less than was asked for, and is exactly that, rounded up to
  whole frames, if the coach waits. Working out from the routine which time goes where is only tested.
- the lead-in is never longer than was asked for, rounded up to whole frames, and is exactly that if
  the coach waits in it. A shorter one passes, even an empty one.
- the sequence ends with its last repetition

`joins` checks the first two of those rules for each join, just before it prints it.

**Proved, about the output:**
- The steps are just the ranges, blends and waits that were checked. Each starts at the frame where the
  last one stopped, and together they play just the routine's repetitions.
- A wait shows only frames of its stretch, and ends on the frame that it left. It's placed like the
  steps on each side of it.
- A blend that passes the test for being left in place has just the same place on both sides, and any
  other is lined up. That the test is right is only tested.
- `plan` prints a line for each step and nothing else, with that step's clips, frames and repetitions.
- `render` prints a header and then a row for each frame of each step. That's the recorded frame at
  the step's place, or for a blend, the mix of its two sides.
- `timeline` prints a header and then a line for each row. Each repetition's row has just the frames in
  which `render` plays it, and the rows cover all of `render`'s frames, in order and once each. Numbering
  the sets and repetitions, and writing a row as CSV, are only tested.

No position is proved. Lining up a blend's sides, the `turn`, `x` and `z` that `plan` prints, and moving,
mixing and writing the joints in `render`, are only tested. The checks on every run take each blend as
lined up, so only tests show that one that's left in place is within the limits there too.

**Proved, about comparing poses:**
- The vector code gives the plain distance for every pair of poses that it's given, with or without
  AVX-512. In the search for joins it may just mark a pair as too far apart, but only if the distance is
  too large to store, or the planted feet would be dragged too far.
- The two shortcuts that skip whole groups of frames as too far apart never skip a blend that's within
  the tolerance.
- The frames that are listed as places to start a blend are just those where a blend would be
  unprotected, and have the same feet planted throughout.

Handing the vector code the right frames, and picking the best crossings from its distances, are only
tested.

**Also proved:**
- A blend's length, and its limits on distance and on dragging the feet, follow from the options and
  the library's settings as described here.
- A blend within the tolerance counts as one to three seconds extra when ways are compared.
- The plain distance between two poses always fits in 32 bits.
- Given a length for the lead-in, the code that picks its start gives the earliest frame within that
  length that shows no other repetition, and cuts no protected part.

**Only tested:**
- The crossings that are kept are those that trying every pair gives. So only tests show that no good
  join is lost, and that `joins` lists only smooth ones.
- The frames that a blend makes have the same feet planted as its sides. Joins are played and their
  feet measured, and the search's shortcut is compared with the full trial.
- Just the dead ends are removed. If the kept joins can play a routine, the cheapest way is found,
  and if it's refused, the first failure is named. These are compared with slow, plain versions.
- That a rest or a pause is played if any one blend would serve it, dead ends aside. Random routines, and
  the blends that are found for them, are compared with giving every pair of frames to the checks above.
- Which frames are still, and which runs of them are long enough. That a rest or a pause passes through
  one of those, that the wait comes at its first still frame, and the walk that the wait takes.
- That the coach gets as much of the lead-in as the clip allows, and waits at its first still frame if
  that's too little. That a lead-in has no blend, makes no routine fail and changes nothing from the first
  repetition on. Random routines are planned with and without one, and a script compares the frames.
- Reading the library, the routine and the lead-in, working out poses and planted feet, and where a
  foot is in a pose. The search and the checks share all of that. The vector code for rows and for
  poses is compared with plain versions.
- That two takes of a coach who lies flat, a few millimetres apart, have close poses at every roll.
- What `joins` and `distances` print. A script compares the distances from the built program's real
  instructions with a plain sum.
