// Why a command wasn't carried out, in a user's words.
import ./library { Library }
import ./planner { Unplayable }

pub data Refusal { exit_code: u8, message: Text }

pub fn explain(reason: Unplayable, loaded: Library) -> Refusal {
  message = match reason {
    :unknown_exercise(name) => "the library has no exercise named {name}"
    :dead_end(name) => "missing transition out of {name}: it's a dead end, since no smooth join "
      + "leads from it to an exercise that can be repeated"
    :missing_transition(gap) =>
      "missing transition from {gap.from} to {gap.to}, after repetition {gap.done}: "
        + "nothing leads smoothly from frame {gap.leaving.end} of {loaded.clips[gap.leaving.clip].name} "
        + "to frame {gap.entering.start} of {loaded.clips[gap.entering.clip].name}"
    :no_place_to_wait(gap) =>
      "no place to wait between {gap.from} and {gap.to}, after repetition {gap.done}"
  }

  Refusal { exit_code: if reason is :unknown_exercise(_) { 2 } else { 1 }, message }
}
