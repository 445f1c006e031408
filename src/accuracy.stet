// How truly a clamp that fitted showed the heater's current, which is in step with its voltage.
must not panic

import ./fit { Match, Milliwatts, Trial }
import ./heater
import ./median

// What a clamp showed in one round, on the phase that fitted, and turned the right way.
pub data Power { real: Milliwatts, reactive: Milliwatts }

pub type Rounds = List<Power> where it.size > 0

// The share of the heater's power that a clamp typically saw, to the nearest whole percent.
pub type Reading = Int where -(1 << 40) <= it <= 1 << 40

// A shift is kept as its tangent in millionths, which sorts as the angle does.
const max_shift = 296_213  // 16.5 degrees

// The rounds on each circuit where the clamp fits clearly. A circuit's clamp has just one.
pub fn clear_trials(trials: [Trial], rating: heater.Watts) -> List<Rounds> {
  trials.filter_map(trial => rounds_if_clear(trial, rating))
}

fn rounds_if_clear(trial: Trial, rating: heater.Watts) -> Rounds? {
  :clear(found) = fit.judge_trial(trial.real, rating) else return none
  phase = Int(found.phase)
  sign = if found.is_backward { -1 } else { 1 }
  List.filled_by(trial.real.size, round => Power {
    real: sign * trial.real[round][phase],
    reactive: sign * trial.reactive[round][phase],
  })
}

pub fn shifts_too_much(trials: [Rounds]) -> Bool {
  require trials.size > 0

  median.of(trials.map(rounds => typical_shift(rounds))).abs() > max_shift
}

fn typical_shift(rounds: Rounds) -> Int { median.of(rounds.map(power => shift_in(power))) }

// A spoiled round may show no real power, or less. That's a shift of 90 degrees or more, so it's
// sorted to one end.
fn shift_in(power: Power) -> Int { 1_000_000 * power.reactive / max(power.real, 1) }

pub fn reading_of(trials: [Rounds], rating: heater.Watts) -> Reading {
  require trials.size > 0

  milliwatts: Milliwatts = median.of(trials.map(rounds => typical_milliwatts(rounds)))
  (milliwatts + 5 * rating).floor_div(10 * rating)
}

fn typical_milliwatts(rounds: Rounds) -> Int { median.of(rounds.map(power => Int(power.real))) }

// It's nearer to 100, or else as near and lower.
pub fn is_truer(reading: Reading, other: Reading) -> Bool {
  ((reading - 100).abs(), reading) < ((other - 100).abs(), other)
}

// The clamp is still used as it reads, since the heater's label may be what's wrong.
pub fn needs_checking(reading: Reading) -> Bool { reading < 95 or reading > 105 }
