// A routine is what the therapist asks for, as in squat:3 lunge:2.

pub type Count = u16 where it >= 1

pub data Item { exercise: Text, count: Count }

pub Item is Shown {
  fn text(self) -> Text { "{@exercise}:{@count}" }
}

pub Item is FromText {
  misfit = "must be EXERCISE:COUNT, with a count from 1 to 65535"

  fn read(text: Str) -> Item? {
    (exercise, digits) = text.cut_last(':')
    Item { exercise, count: try Count.of(try (try digits).parse_digits(10)) }
  }
}

// The exercise of each repetition, in order.
pub fn repetitions(routine: [Item]) -> List<Text> {
  claim result == written_out(routine)

  var exercises = List<Text>()
  for item in routine { exercises.append(List.filled(item.count, item.exercise)) }

  exercises
}

pub spec fn written_out(routine: [Item]) -> [Text] {
  last = routine.last() else return []
  written_out(routine[..routine.size - 1]) + List.filled(last.count, last.exercise)
}

expect Item.read("squat:3") == Item { exercise: "squat", count: 3 }
expect Item.read("knee:left:65535") == Item { exercise: "knee:left", count: 65_535 }
expect Item.read(each("squat", "squat:", "squat:0", "squat:-1", "squat:65536")) is none

test "an exercise may come back later in a routine" {
  routine = [
    Item { exercise: "a", count: 2 },
    Item { exercise: "b", count: 1 },
    Item { exercise: "a", count: 1 },
  ]
  expect repetitions(routine) == ["a", "a", "b", "a"]
}
