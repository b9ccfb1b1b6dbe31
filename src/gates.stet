// Chooses a setting for gates that only open in whole steps.
import ./curve { Segment }
import ./plan { Plan }
import ./ratio { Ratio }
import ./river { River, Step }

pub type Advice = set_to(setting: Ratio, arrival: Ratio) | no_setting

// This is nearly always the smallest release, rounded up. But that may be past a peak, and then a
// later segment has to meet the target.
fn smallest_setting(segments: [Segment], target: Ratio, step: Step) -> Ratio? {
  ratio.least(segments.filter_map(segment => segment.smallest_setting(target, step)))
}

// Returns none if there's no step, or if no release is needed.
pub fn advise(river: River, answer: Plan) -> Advice? {
  step = try river.gate_step
  if answer.verdict is not :reached { return :no_setting }
  if answer.release.is_zero() { return none }

  setting = smallest_setting(answer.segments, river.target, step) else return :no_setting
  if not plan.can_release(river, setting) { panic("the segments stop at the outlet's limit") }
  books = plan.accounts_that_meet(river, answer.segments, setting, river.target)
  :set_to(setting, books.in_units(books.delivered))
}
