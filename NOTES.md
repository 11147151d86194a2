# Notes

## Open questions
- **Does `plan` have to build the whole graph?** The spec says to compare all pairs of frames, so it
  does, and that's four fifths of its time on a studio's library. A routine needs few of those joins.
  Finding only the ones that its search asks for could give the same sequence several times sooner.
- **May a routine end in a dead end?** The spec says that dead ends are removed, so for now it may
  not. An exercise that the coach can get into, but never out of, is refused even as a routine's last.
- **Is all of a repetition protected?** For now it is, since a repetition that's partly blended away
  could hardly be counted. So a clip needs a blend's worth of unmarked frames wherever it's to be
  entered or left.
- **Do clips say which feet are planted?** The spec gives only joint positions, so it's worked out
  from each foot's height and speed.
- **Do a blend's own frames count when a join mustn't change the planted feet?** For now they do, by
  that same measure. So a very short blend between feet that rest at different heights is refused, as
  is one that would hurry a sliding foot. Looking only at the two recorded sides would keep more joins.

## Rules that always hold
1. A join never touches a protected part of an exercise.
2. A join never changes which feet are planted.
3. The coach does exactly the repetitions that were asked for, each one whole, and in order.
4. The coach never jumps: each blend starts where the last range stopped, between poses that are close.
5. A routine that the kept joins can play is played. Otherwise the missing transition is named.
6. No kept join strands the coach where the exercises run out.
7. The vector code gives exactly the distances that a plain loop gives.

## Other rules
- A clip's possible blend starts are divided into sections of up to 32, and only the best crossing
  between each two sections is kept. A transition is missing if no chain of those makes it.
- Pairs of frames that no join could use, because one is protected, their planted feet differ or a
  bound shows that they're too far apart, aren't compared one by one when looking for joins. That
  doesn't change which joins are found. `distances` compares every pair.
- A join within one clip doesn't blend a frame with one that's less than a blend's length away.
- A crossing is only kept if the frames that its blend makes have the same feet planted as its two
  sides, whichever side it starts from. They're measured as a clip's are, with the first side played
  before them and the second after. If the nearest crossing between two sections fails, each frame of
  the later section is tried with its nearest partner, and the best of those that pass is kept.
  In a whole routine, a foot that's close to the limits may still measure differently, from rounding
  or where two blends come within a twentieth of a second.
- Whatever the tolerance, a blend drags the planted feet at most half as far as a planted foot may
  move in that time. That's 45 mm by default.
- A dead end is anywhere from which the coach can't go on doing repetitions for ever. A one-way join
  is kept if there are exercises to repeat beyond it.
- Between repetitions the coach may pass through any clip, and through protected parts, but never
  through another repetition.
- The sequence with the least time between repetitions is chosen, where each blend counts as one to
  three seconds more, by how rough it is. The same recording of a repetition may be used many times.
- A sequence starts on its first repetition's first frame, where that was recorded, and stops at the
  end of its last. Nothing keeps the coach from drifting across the floor in between.
- The coach's direction comes from the hips, or from the line to the head when lying on one side.
- A count is 1 to 65,535, a blend 1 to 1,000 frames, and a frame rate a whole number up to 1,000.
- A frame is refused if the squares of its pose's values add up to 2^30 or more, which takes 25
  joints that are each over 6 m from the coach's spot on the floor.
- `plan` and `render` read the clips that a sequence uses twice, and refuse one whose file has changed
  in between, with exit code 2.
- An unknown name in library.json is refused. A clip's extra columns are ignored.
