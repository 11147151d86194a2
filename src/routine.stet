// A routine is what the therapist asks for, as in squat:3x10 lunge:2.

pub type Count = u16 where it >= 1

// `count` is the number of repetitions in each set.
pub data Item { exercise: Text, sets: Count = 1, count: Count }

// Sets count from 1 in each item, and `number` counts from 1 in each set.
pub data Repetition { exercise: Text, set: Size, number: Size }

pub table Problem | message: Str {
  bad_count       | "must be EXERCISE:COUNT or EXERCISE:SETSxCOUNT, with 1 to 65535 repetitions in all"
}

// What's wrong with one of the command line's words.
pub data RoutineError { word: Text, problem: Problem }

pub fn parse(words: [Text]) -> List<Item> {
  var items = List<Item>()
  for word in words {
    items.push(parse_item(word) catch problem { fail RoutineError { word, problem } })
  }

  items
}

fn parse_item(word: Str) -> Item {
  (exercise, some(amount)) = word.cut_last(':') else fail Problem.bad_count
  (sets, count) = parse_amount(amount) else fail Problem.bad_count
  Item { exercise, sets, count }
}

// Reads 3x10 as (3, 10), and 10 as (1, 10).
fn parse_amount(text: Str) -> (Count, Count)? {
  (first, second) = text.cut('x')
  digits = second else return (1, try parse_count(first))
  (sets, count) = (try parse_count(first), try parse_count(digits))
  if Count.of(Int(sets) * count) is none { return none }
  (sets, count)
}

fn parse_count(digits: Str) -> Count? { Count.of(try digits.parse_digits(10)) }

// Each of the routine's repetitions, in order.
pub fn repetitions(routine: [Item]) -> List<Repetition> {
  claim result.map(it => it.exercise) == written_out(routine)

  var found = List<Repetition>()
  for item in routine {
    found.append(List.filled_by(Int(item.sets) * item.count, at => Repetition {
      exercise: item.exercise,
      set: at / item.count + 1,
      number: at % item.count + 1,
    }))
  }

  found
}

// The exercise of each repetition, in order.
pub spec fn written_out(routine: [Item]) -> [Text] {
  last = routine.last() else return []
  written_out(routine[..routine.size - 1]) + List.filled(last.sets * last.count, last.exercise)
}
