// Which takes can be blended: the tolerance, planted feet, and a coach who's lying down.
import server/scenarios { CommandResult }
import /src/body { FrameRate }
import /src/figures { figure, person, shifted, still }
import /src/main { refusal }
import /src/recording { Frame }
import ./folders { Folder, Take }
import ./takes { holding, long_takes, on_back, rest_between_takes, squat_from, three_exercises }

with scenarios

// Two takes of 16 frames.
fn pair(a: [Frame], b: [Frame]) -> Folder {
  Folder { takes: [Take.of_exercise("a", a), Take.of_exercise("b", b)] }
}

// The same, where each holds one position.
fn held_pair(a: Frame, b: Frame) -> Folder { pair(List.filled(16, a), List.filled(16, b)) }

fn plan_across(gym: Folder, options: Str = "") -> CommandResult {
  gym.run("plan gym a:1 b:1 {options}")
}

fn no_way_across() -> CommandResult {
  refusal(
    "missing transition from a to b, after repetition 1: nothing leads smoothly from frame 10 of a "
      + "to frame 6 of b",
    exit_code: 1,
  )
}

// One joint of six may be 25 mm times √6 out, which is 61.2 mm.
test "the tolerance is 25 mm by default" {
  expect plan_across(held_pair(figure(), figure(hand: 61)), "--blend 4").exit_code == 0
  expect plan_across(held_pair(figure(), figure(hand: 62)), "--blend 4").exit_code == 1
}

// The coach would be seen to shuffle if this foot were dragged 80 mm in a sixth of a second.
test "no tolerance lets a blend drag a planted foot" {
  var gym = three_exercises()
  gym.takes[1].frames = List.filled(16, figure(step: 25))
  expect gym.run("plan gym squat:1 lunge:1 --blend 4 --tolerance 1000").exit_code == 0
  gym.takes[1].frames = List.filled(16, figure(step: 80))
  expect gym.run("plan gym squat:1 lunge:1 --blend 4 --tolerance 1000").stderr
    .contains("missing transition from squat to lunge")
}

test "nor does any tolerance let a blend drag the right foot" {
  var stepped = person()
  stepped[4].z = 80.0
  gym = Folder { ..pair(squat_from(person()), squat_from(stepped)), frame_rate: 10 }
  expect plan_across(gym, "--tolerance 500") == no_way_across()
}

table Drags   | frame_rate: FrameRate | max_speed: Int? | max_slide: Int {
  usual       | 30                    | none            | 25
  fast_frames | 60                    | none            | 12
  slow_feet   | 30                    | 120             | 10
}

test "how far a foot may be dragged follows the library's settings" {
  drag = each(Drags.all)
  (step, exit_code) = each((drag.max_slide, 0), (drag.max_slide + 1, 1))
  gym = Folder {
    ..held_pair(figure(), figure(step: step)),
    frame_rate: drag.frame_rate,
    max_speed: drag.max_speed,
  }

  expect plan_across(gym, "--blend 4").exit_code == exit_code
}

// Both feet are planted in both clips, but a blend has to catch up with the one that's gliding.
test "a blend doesn't hurry a planted foot along the floor" {
  (speed, exit_code) = each((4, 0), (8, 1))
  gliding = List.filled_by(16, i => shifted(figure(), speed * i))
  expect plan_across(pair(still(16), gliding), "--blend 6").exit_code == exit_code
}

// That's 450 mm a second in the short blend, and 225 in the long one.
test "a blend doesn't jerk a planted foot up" {
  gym = held_pair(figure(), figure(left_foot: 45))
  expect plan_across(gym, "--blend 2").exit_code == 1
  expect plan_across(gym, "--blend 5").exit_code == 0
}

// The left foot skims the floor in both clips, too fast to be planted. Each ends as it begins.
test "a blend doesn't plant a foot by bringing it to a stop" {
  forward = List.filled_by(16, i => figure(step: 11 * (i % 10)))
  backward = List.filled_by(16, i => figure(step: -11 * (i % 10)))
  expect plan_across(pair(forward, forward), "--blend 6 --tolerance 200").exit_code == 0
  expect plan_across(pair(backward, backward), "--blend 6 --tolerance 200").exit_code == 0
  expect plan_across(pair(forward, backward), "--blend 6 --tolerance 200").exit_code == 1
}

test "the library says how high a planted foot may be" {
  low = held_pair(figure(left_foot: 45), figure(left_foot: 55))
  high = held_pair(figure(left_foot: 85), figure(left_foot: 95))
  expect plan_across(low, "--blend 4").exit_code == 1
  expect plan_across(Folder { ..low, max_height: 90 }, "--blend 4").exit_code == 0
  expect plan_across(Folder { ..high, max_height: 90 }, "--blend 4").exit_code == 1
}

test "a coach on both ankles isn't joined to one with a foot raised" {
  level = squat_from(person(left_foot: 80, right_foot: 80))
  raised = squat_from(person(left_foot: 80, right_foot: 130))
  gym = Folder { ..pair(level, raised), frame_rate: 10, max_height: 90 }
  expect plan_across(gym) == no_way_across()
}

test "lying takes join though one hip is 8 mm out" {
  gym = long_takes([on_back(), on_back(right_hip: 8)])
  expect gym.run("timeline gym a:1 rest=5 b:1") == rest_between_takes()
}

test "a coach on their back isn't joined to one on their front" {
  on_front =
    holding([(0, 110, -760), (100, 100, 0), (-100, 100, 0), (120, 20, 850), (-120, 20, 850)])
  refused = long_takes([on_back(), on_front]).run("timeline gym a:1 b:1")
  expect refused.exit_code == 1 and refused.stdout.is_empty()
  expect refused.stderr.contains("missing transition from a to b")
}

test "takes join whose hips are rolled by 44° and 46°" {
  less = holding([(0, 200, 750), (-72, 130, 0), (72, 270, 0), (-50, 30, -850), (50, 130, -850)])
  more = holding([(0, 200, 750), (-70, 128, 0), (70, 272, 0), (-50, 30, -850), (50, 130, -850)])
  expect long_takes([less, more]).run("timeline gym a:1 rest=5 b:1") == rest_between_takes()
}
