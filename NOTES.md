# Notes

## Open questions
- **May a routine end in a dead end?** The spec says that dead ends are removed, so for now it may
  not. An exercise that the coach can get into, but never out of, is refused even as a routine's last.
- **Is all of a repetition protected?** For now it is, since a repetition that's partly blended away
  could hardly be counted. So a clip needs a blend's worth of unmarked frames wherever it's to be
  entered or left.
- **Do clips say which feet are planted?** The spec gives only joint positions, so it's worked out
  from each foot's height and speed.

## Rules that always hold
1. A join never touches a protected part of an exercise.
2. A join never changes which feet are planted.
3. The coach does exactly the repetitions that were asked for, each one whole, and in order.
4. The coach never jumps: each blend starts where the last range stopped, between poses that are close.
5. A routine that the kept joins can play is played. Otherwise the missing transition is named.
6. No kept join strands the coach where the exercises run out.
7. The vector code gives exactly the distances that a plain loop gives.
