# Notes

## Rules that always hold
1. However a blend is found or placed, it starts where the last range stopped, its poses are within the
   tolerance, it touches no protected part, and it never changes which feet are planted.
2. The coach does exactly the repetitions that were asked for, each one whole, and in order.
3. The coach is never stranded. No kept join leads to a dead end, and a recording that ends in a dead
   end is never played, with or without a rest.
4. Dead ends aside, a routine is played if each repetition can be reached from the one before. The kept
   joins may lead there, with somewhere to wait if there's a rest or a pause. For a rest or a pause, any
   one blend that meets the rules will also do, if a frame of a still stretch is played before or after it.
   If a routine is refused, its earliest failure is named: a missing transition, or no place to wait.
5. The vector code gives exactly the distances that a plain loop gives.
6. The time between two repetitions is never less than was asked for, and the lead-in is never more.
   Wherever the coach waits, the time is exactly what was asked for.
7. A wait never shows a repetition or a protected part, changes which feet are planted, or leaves the
   coach somewhere else.
8. The timeline agrees with what's played, frame for frame.
9. From the first repetition on, the frames are the same whatever the lead-in is.
10. If the actor stayed in place, repeating within one take never turns or shifts that take.

## Other rules
- `plan`, `render` and `timeline` build the whole graph, however few of its joins a routine needs.
- All of a repetition is protected, so a clip needs a blend's worth of unmarked frames wherever it's
  to be entered or left.
- A clip's possible blend starts are divided into sections of up to 32, and only the best crossing
  between each two sections is kept. A transition with no rest or pause is missing if no chain of
  those makes it.
- If the kept joins can't play a routine, it's planned again. Each rest or pause may then take any one
  blend to a recording that the kept joins don't reach with somewhere to wait. It takes the cheapest.
  `joins` doesn't list those blends.
- Pairs of frames that no join could use, because one is protected, their planted feet differ or a
  bound shows that they're too far apart, aren't compared one by one when looking for joins. That
  doesn't change which joins are found. `distances` compares every pair.
- A join within one clip doesn't blend a frame with one that's less than a blend's length away.
- A crossing is only kept if the frames that its blend makes have the same feet planted as its two
  sides, whichever side it starts from. They're measured as a clip's are, with the first side played
  before them and the second after. If the nearest crossing between two sections fails, each frame of
  the later section is tried with its nearest partner, and the best of those that pass is kept.
  In a whole routine, a foot that's close to the limits may still measure differently, from rounding
  or where two blends come within a twentieth of a second.
- Whatever the tolerance, a blend drags the planted feet at most half as far as a planted foot may
  move in that time. That's 45 mm by default.
- A dead end is anywhere from which the coach can't go on doing repetitions for ever, by the kept joins
  alone. A one-way join is kept if there are exercises to repeat beyond it.
- Between repetitions the coach may pass through any clip, and through protected parts, but never
  through another repetition.
- The sequence with the least time between repetitions is chosen, where each blend counts as one to
  three seconds more, by how rough it is. The same recording of a repetition may be used many times.
  Waiting counts for nothing, and nor does the length of a rest or a pause.
- Of equally cheap ways to a recording, a rest or a pause takes the one that would be taken without
  it, if that has somewhere to wait.
- A rest or a pause above 0 needs somewhere to wait even if the way is long enough without a wait.
- Each transition is judged from the recordings that the routine can reach with its rests and pauses.
  So if an earlier rest rules out the only recording that leads on, that's a missing transition.
- A wait's planted feet are the recorded ones. If they're measured again in `render`'s output, a foot
  that shakes back and forth within a tenth of a second may seem too fast where the wait turns.
- A lead-in goes back no further than the end of an earlier repetition in its clip, of any exercise.
  It may be short or empty even though another recording of the first exercise has room for it.
- A lead-in may play a protected part if all of it fits. If it would start inside one, it starts at
  that part's end.
- A time has a digit on each side of its point, so `.5` and `1.` are refused. An exercise's name is
  all that comes before its item's last colon.
- A sequence starts with its lead-in, if it has one, and otherwise with its first repetition, where
  that was recorded. It stops at the end of its last repetition. The coach may still drift or turn in
  between, through blends from one clip to another, or where the actor really moved.
- A blend is only left in place if its feet pass from either side, as a kept crossing's have to.
- A blend is 1 to 1,000 frames, and a frame rate is a whole number up to 1,000.
- A frame is refused if the squares of its pose's values add up to 2^30 or more, which takes 25
  joints that are each over 6 m from the coach's spot on the floor.
- `plan`, `render` and `timeline` read some clips again, such as those that a sequence uses, and refuse
  one whose file has changed in between, with exit code 2.
- An unknown name in library.json is refused. A clip's extra columns are ignored.
