import ./description
import ./model
import ./samples { Sample, peaked_description }

fn advice_for(text: Str) -> Advice? {
  described = description.read(text)
  advise(described, plan.make(described))
}

fn answer(text: Str) -> Text {
  match advice_for(text) {
    some(:set_to(setting, arrival)) => "{setting} gives {arrival}"
    some(:no_setting) => "no setting"
    none => "nothing to say"
  }
}

// This takes a release of 112.5.
fn gorge(dam: Str) -> Text {
  "dam D: {dam}\nwetland W: needs 90\nstretch s: from D, to W, loses 20%"
}

test "the exact release is rounded up to a whole number of steps" {
  expect answer(gorge("opens in steps of 50")) == "150 gives 120"
  expect answer(gorge("opens in steps of 12.5")) == "225/2 gives 90"
  expect answer(gorge("opens in steps of 112.499")) == "112499/500 gives 112499/625"
  expect answer(gorge("opens in steps of 5000")) == "5000 gives 4000"
}

test "there's no advice without a step, or if no release is needed" {
  expect answer(gorge("releases at most {each(1, 900)}")) == "nothing to say"
  expect answer(gorge("opens in steps of 50") + "\ninflow i: at W, brings 90") == "nothing to say"
}

test "a setting is never more than the outlet passes" {
  expect answer(gorge("opens in steps of 50, releases at most 150")) == "150 gives 120"

  too_little = each("149.999", "112.5", "100", "0")
  expect answer(gorge("opens in steps of 50, releases at most {too_little}")) == "no setting"
}

// The target is met from 32 to 44, with a peak at 40, and then not again until 232.
fn dipping(dam: Str, is_choked: Bool = false) -> Text {
  peaked_description(needs: "8", dam, is_choked: is_choked)
}

test "a setting may be past a peak, if enough still arrives" {
  expect answer(dipping("opens in steps of 21")) == "42 gives 9"
  expect answer(dipping("opens in steps of 22")) == "44 gives 8"
}

test "settings that fall in a dip are passed over" {
  expect answer(dipping("opens in steps of 25")) == "250 gives 25/2"
  expect answer(dipping("opens in steps of 29")) == "232 gives 8"
  expect answer(dipping("opens in steps of 25, releases at most 249")) == "no setting"
  expect answer(dipping("opens in steps of 25", is_choked: true)) == "no setting"
}

test "a tiny step doesn't make it slow to cross a dip" {
  tip = peaked_description(needs: "10", dam: "opens in steps of 0.000000000003")
  expect answer(tip) == "240 gives 10"
}

// The model tries this many settings, one by one. Beyond those, it only checks what's said to
// arrive.
fn expect_models_advice(sample: Sample, step: Ratio, tries: Size) {
  advice = advice_for(sample.with_step(step).text)
  match model.gate_setting(sample, step, tries) {
    some(first) if first.is_zero() => expect advice is none
    some(first) => expect advice == :set_to(first, model.outcome(sample, first).arrival)
    none => if advice is some(:set_to(setting, arrival)) {
      expect step.times(ratio.whole(tries)).is_below(setting) and sample.allows(setting)
      expect setting.over(step).denominator.to_int() == 1
      expect arrival == model.outcome(sample, setting).arrival
      expect not arrival.is_below(sample.target)
    } else {
      expect advice == :no_setting
    }
  }
}

// A step as a share of the release, so that it takes only a few.
type Eighths = Size where 1 <= it <= 12

fn step_for(sample: Sample, eighths: Eighths) -> Ratio {
  release = plan.make(sample.with_outlet(none).river()).release.exact
  if release.is_zero() { return ratio.whole(eighths) }
  release.times(ratio.whole(eighths)).over(ratio.whole(8)).rounded(6, :ceiling)
}

test "the setting is the first that the model finds, and the arrival is the model's" (
  seed: u32,
  eighths: Eighths,
) {
  set_time_limit(120s)
  sample = each(samples.draw(seed), samples.draw_licensed(seed))
  expect_models_advice(sample, step_for(sample, eighths), tries: 10)
}

test "the setting is the model's near a peak, whether or not the arrival recovers" (
  seed: u32,
  is_choked: Bool,
  eighths: Eighths,
) {
  set_time_limit(120s)
  peaked = samples.draw_peaked(seed, is_choked)
  sample = peaked.with_target(peaked.target.times(ratio.whole(each(9, 10))).over(ratio.whole(10)))
  expect_models_advice(sample, step_for(sample, eighths), tries: 40)
}

test "a setting is given if the outlet only just passes it, and not if it only just doesn't" (
  seed: u32,
  eighths: Eighths,
) {
  set_time_limit(120s)
  sample = each(samples.draw(seed), samples.draw_peaked(seed, is_choked: false)).with_outlet(none)
  step = step_for(sample, eighths)
  advice = advice_for(sample.with_step(step).text)
  some(:set_to(setting, _)) = advice else return
  expect advice_for(sample.with_step(step).with_outlet(setting).text) == advice

  just_short = setting.minus(ratio.one().over(ratio.whole(1_000_000_000)))
  expect advice_for(sample.with_step(step).with_outlet(just_short).text) == :no_setting
}
