# Notes

## Rules that always hold
1. However a blend is found or placed, it starts where the last range stopped, its poses are within the
   tolerance, it touches no protected part, and it never changes which feet are planted.
2. The coach does exactly the repetitions that were asked for, each one whole, and in order.
3. The coach is never stranded. No kept join leads to a dead end, and a recording that ends in a dead
   end is never played, with or without a rest.
4. Dead ends aside, a routine is played if each repetition can be reached from the one before. The kept
   joins may lead there, with somewhere to wait if there's a rest or a pause. For a rest or a pause, any
   one blend that meets the rules will also do, if a frame of a still stretch is played before or after it.
   If a routine is refused, its earliest failure is named: a missing transition, or no place to wait.
5. The vector code gives exactly the distances that a plain loop gives.
6. The time between two repetitions is never less than was asked for, and the lead-in is never more.
   Wherever the coach waits, the time is exactly what was asked for.
7. A wait never shows a repetition or a protected part, changes which feet are planted, or leaves the
   coach somewhere else.
8. The timeline agrees with what's played, frame for frame.
9. From the first repetition on, the frames are the same whatever the lead-in is.
10. If the actor stayed in place, repeating within one take never turns or shifts that take.

## Other rules
- A clip's possible blend starts are divided into sections of up to 32, and only the best crossing
  between each two sections is kept. A transition with no rest or pause is missing if no chain of
  those makes it.
- If the kept joins can't play a routine, it's planned again. Each rest or pause may then take any one
  blend to a recording that the kept joins don't reach with somewhere to wait. It takes the cheapest.
  `joins` doesn't list those blends.
- Pairs of frames that no join could use, because one is protected, their planted feet differ or a
  bound shows that they're too far apart, aren't compared one by one when looking for joins.
  `distances` compares every pair.
- A join within one clip doesn't blend a frame with one that's less than a blend's length away.
- A crossing is only kept if the frames that its blend makes have the same feet planted as its two
  sides, whichever side it starts from. They're measured as a clip's are, with the first side played
  before them and the second after. If the nearest crossing between two sections fails, each frame of
  the later section is tried with its nearest partner, and the best of those that pass is kept.
- Dead ends are judged by the kept joins alone. A one-way join is kept if there are exercises to repeat
  beyond it.
- A way may pass through protected parts, but never through another repetition.
- When ways are compared, waiting counts for nothing, and nor does the length of a rest or a pause.
- Of equally cheap ways to a recording, a rest or a pause takes the one that would be taken without
  it, if that has somewhere to wait.
- A rest or a pause above 0 needs somewhere to wait even if the way is long enough without a wait.
- Each transition is judged from the recordings that the routine can reach with its rests and pauses.
  So if an earlier rest rules out the only recording that leads on, that's a missing transition.
- A wait's planted feet are the recorded ones, and aren't measured again.
- A lead-in may play a protected part if all of it fits. If it would start inside one, it starts at
  that part's end.
- A time has a digit on each side of its point, so `.5` and `1.` are refused. An exercise's name is
  all that comes before its item's last colon.
- A sequence starts with its lead-in, if it has one, and otherwise with its first repetition, where that
  was recorded. The coach may drift or turn after that, through blends from one clip to another, or
  where the actor really moved.
- A blend is only left in place if its feet pass from either side, as a kept crossing's have to.
- `plan`, `render` and `timeline` read some clips again, such as those that a sequence uses, and refuse
  one whose file has changed in between, with exit code 2.
- An unknown name in library.json is refused. A clip's extra columns are ignored.
