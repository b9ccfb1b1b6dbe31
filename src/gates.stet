// Chooses a setting for gates that only open in whole steps.
import ./checked
import ./curve { Segment }
import ./laws
import ./outlet
import ./plan { Plan }
import ./ratio { Ratio }
import ./river { River, GateStep }

pub type Advice = set_to(setting: Ratio, arrival: Ratio) | no_setting

// This is nearly always the smallest release, rounded up. But that may be past a peak, and then a
// later segment has to meet the target.
fn smallest_setting(segments: [Segment], target: Ratio, step: GateStep) -> Ratio? {
  claim if result is some(found) { found.is_multiple_of(step) }
  claim every segment in segments {
    every other: Ratio {
      if other.is_multiple_of(step) and segment.delivers(target, other) {
        result is some(found) and found.is_at_most(other)
      }
    }
  }

  candidates = segments.filter_map(segment => segment.smallest_setting(target, step))
  lowest = ratio.least(candidates)
  prove every segment in segments {
    every other: Ratio {
      if other.is_multiple_of(step) and segment.delivers(target, other) {
        lowest is some(found) and found.is_at_most(other)
      }
    }
  } by {
    if segment.smallest_setting(target, step) is some(own) and lowest is some(found) {
      ratio.order_is_transitive(found, own, other)
    }
  }

  lowest
}

// Returns none if there's no step, or if no release is needed.
pub fn advise(river: River, answer: Plan) -> Advice? {
  claim (result is none)
    == (river.gate_step is none or (answer.verdict is :reached and answer.release.exact.is_zero()))

  // The dam can make the setting, and it meets the target.
  claim if result is some(:set_to(setting, _)) {
    river.gate_step is some(step)
      and setting.is_multiple_of(step)
      and outlet.allows(river, setting)
      and laws.is_enough(river, setting, river.target)
  }

  claim if result is some(:set_to(setting, arrival)) { laws.arrives(river, setting, arrival) }

  // By the plan's curve, no smaller setting would do, and there's only none if none would.
  claim if result is some(found) and river.gate_step is some(step) and answer.verdict is :reached {
    every segment in answer.segments {
      every other: Ratio {
        if other.is_multiple_of(step) and segment.delivers(river.target, other) {
          found is :set_to(setting, _) and setting.is_at_most(other)
        }
      }
    }
  }

  step = try river.gate_step
  if answer.verdict is not :reached { return :no_setting }
  if answer.release.exact.is_zero() { return none }

  setting = smallest_setting(answer.segments, river.target, step) else return :no_setting
  if not outlet.can_release(river, setting) { panic("the segments stop at the outlet's limit") }
  books = checked.accounts_that_meet(river, answer.segments, setting, river.target)
  :set_to(setting, books.in_units(books.delivered))
}
