// Where the coach stands and faces in some of a clip's frames. A stance changes little from one
// frame to the next, so most take four bytes.
import ./body { Stance }

pub type Stances { runs: List<Run> = [], offsets: List<[i8; 4]> = [] }

// The frames from `first` on, whose offsets from `base` begin at `start`.
data Run { first: Size, start: Size, base: Stance }

pub fn Stances.new() -> Stances { Stances {} }

// The frames have to be added in order.
pub fn Stances.add(edit self, frame: Size, stance: Stance) {
  if @runs.last() is some(run)
      and frame - run.first == @offsets.size - run.start
      and offsets_from(run.base, stance) is some(offsets) {
    @offsets.push(offsets)
  } else {
    @runs.push(Run { first: frame, start: @offsets.size, base: stance })
    @offsets.push([0; 4])
  }
}

fn offsets_from(base: Stance, stance: Stance) -> [i8; 4]? {
  var offsets = [i8(0); 4]
  for i in 0..4 { offsets[i] = try i8.of(stance.halves[i] - base.halves[i]) }
  offsets
}

// Returns none if the frame wasn't added.
pub fn Stances.at(self, frame: Size) -> Stance? {
  next = @runs.partition_point(run => run.first <= frame)
  run = try @runs[..next].last()
  end = @runs.get(next)?.start else @offsets.size
  offsets = try @offsets[run.start..end].get(frame - run.first)
  var stance = run.base
  for i in 0..4 { stance.halves[i] += offsets[i] }
  stance
}
