// A routine is what the therapist asks for, as in squat:3x10,rest=30,pause=1.5 rest=60 lunge:2.
import ./body { FrameRate }

pub type Count = u16 where it >= 1

// A time in tenths of a second.
pub type Tenths = Int where 0 <= it <= 6000

pub data Item {
  exercise: Text,
  sets: Count = 1,
  count: Count,  // The repetitions in each set.
  pause: Tenths = 0,
  rest: Tenths = 0,
  rest_after: Tenths? = none,  // Replaces the rest after its last set.
}

// Sets count from 1 in each item, and `number` counts from 1 in each set. `delay` is the rest or
// the pause that's asked for before it, which is the least time since the one before.
pub data Repetition { exercise: Text, set: Size, number: Size, delay: Tenths }

// A routine that's written out. `lead_in` is the most time to show before the first repetition,
// which follows no other and so has no delay.
pub data Session { lead_in: Tenths, repetitions: List<Repetition> }

pub table Problem | message: Str {
  bad_count       | "must be EXERCISE:COUNT or EXERCISE:SETSxCOUNT, with 1 to 65535 repetitions in all"
  bad_option      | "may only have rest=SECONDS and pause=SECONDS after its count"
  repeated_option | "may have rest and pause at most once each"
  bad_time        | "must have times from 0 to 600 seconds, with at most one decimal place"
  rest_first      | "can't come first, since a rest goes between two exercises"
  rest_last       | "can't come last, since a rest goes between two exercises"
  rest_twice      | "can't follow another rest"
}

// What's wrong with one of the command line's words.
pub data RoutineError { word: Text, problem: Problem }

pub fn parse(words: [Text]) -> List<Item> {
  var items = List<Item>()
  for i, word in words {
    add_word(edit items, word, is_last: i + 1 == words.size) catch problem {
      fail RoutineError { word, problem }
    }
  }

  items
}

// An exercise may have any name, even rest=5, so it's the colon that marks one.
fn add_word(edit items: List<Item>, word: Str, is_last: Bool) {
  if word.cut_last(':') is (exercise, some(details)) {
    items.push(parse_item(exercise, details))
    return
  }

  seconds = word.strip_prefix("rest=") else fail Problem.bad_count
  edit previous = items.last() else fail Problem.rest_first
  if previous.rest_after is not none { fail Problem.rest_twice }
  if is_last { fail Problem.rest_last }
  previous.rest_after = parse_time(seconds) else fail Problem.bad_time
}

fn parse_item(exercise: Str, details: Str) -> Item {
  fields = details.split(',').list()
  (sets, count) = parse_amount(fields[0]) else fail Problem.bad_count
  var times = Map<Text, Tenths>()
  for field in fields[1..] {
    (name, some(seconds)) = field.cut('=') else fail Problem.bad_option
    if name != "rest" and name != "pause" { fail Problem.bad_option }
    if times.has(name) { fail Problem.repeated_option }
    times[name] = parse_time(seconds) else fail Problem.bad_time
  }

  Item { exercise, sets, count, pause: times.get("pause") else 0, rest: times.get("rest") else 0 }
}

// Reads 3x10 as (3, 10), and 10 as (1, 10).
fn parse_amount(text: Str) -> (Count, Count)? {
  (first, second) = text.cut('x')
  digits = second else return (1, try parse_count(first))
  (sets, count) = (try parse_count(first), try parse_count(digits))
  if Count.of(Int(sets) * count) is none { return none }
  (sets, count)
}

fn parse_count(digits: Str) -> Count? { Count.of(try digits.parse_digits(10)) }

pub fn parse_time(text: Str) -> Tenths? {
  (whole, fraction) = text.cut('.')
  tenth = fraction else "0"
  if tenth.size != 1 { return none }
  seconds = try u16.of(try whole.parse_digits(10))
  Tenths.of(10 * Int(seconds) + try tenth.parse_digits(10))
}

pub fn Session.of(routine: [Item], lead_in: Tenths) -> Session {
  claim result.exercises() == written_out(routine) and result.lead_in == lead_in

  Session { lead_in, repetitions: repetitions(routine) }
}

// The exercise of each repetition, in order.
pub fn Session.exercises(self) -> List<Text> { @repetitions.map(it => it.exercise) }

// Whether the coach may have to wait at some point.
pub fn Session.asks_for_time(self) -> Bool {
  @lead_in > 0 or @repetitions.any(it => it.has_delay())
}

// Each of the routine's repetitions, in order.
fn repetitions(routine: [Item]) -> List<Repetition> {
  claim result.map(it => it.exercise) == written_out(routine)
  claim if result.first() is some(first) { first.delay == 0 }

  var found = List<Repetition>(), rest_before: Tenths = 0
  for item in routine {
    found.append(
      List.filled_by(Int(item.sets) * item.count, at => item.repetition(at, rest_before))
    )
    rest_before = item.rest_after else item.rest
  }

  found
}

// `at` counts from 0 through all of the item's sets.
fn Item.repetition(self, at: Size, rest_before: Tenths) -> Repetition {
  (set, number) = (at / @count + 1, at % @count + 1)
  delay = if number > 1 { @pause } else if set > 1 { @rest } else { rest_before }
  Repetition { exercise: @exercise, set, number, delay }
}

pub fn Repetition.has_delay(self) -> Bool { @delay > 0 }

pub fn Repetition.follows_rest(self) -> Bool { @number == 1 and @has_delay() }

// A time, rounded up to whole frames.
pub fn frames_for(time: Tenths, rate: FrameRate) -> Size {
  claim 10 * (result - 1) < time * rate <= 10 * result

  (time * rate).ceil_div(10)
}

// The exercise of each repetition, in order.
pub spec fn written_out(routine: [Item]) -> [Text] {
  last = routine.last() else return []
  written_out(routine[..routine.size - 1])
    + range_list(0, last.sets * last.count).map(_ => last.exercise)
}
