// Decides what one clamp's response to the heater says about its phase and direction.
//
// Against its own phase's voltage, the heater's current shows as the heater's full power, which is
// negative if the clamp is backward. Against a phase 120 degrees away it shows as half of that.
must not panic

part proofs/fit

import ./chip { Phase, phase_count }
import ./heater
import ./median

// This is far more than two 16-bit samples can stand for.
pub type Milliwatts = Int where -(1 << 40) <= it <= 1 << 40

// How much a clamp's power rose when the heater came on, measured against each phase.
pub type Response = [Milliwatts; phase_count]

// A clamp's responses on one circuit, one for each time that the heater came on there. The real
// power decides what fits. The heater has no reactive power, so any of that is the clamp's own.
pub data Trial { real: List<Response>, reactive: List<Response> } where real.size == reactive.size

pub data Match { phase: Phase, is_backward: Bool }

pub type Fit =
  | quiet  // The heater's current didn't go through this clamp.
  | clear(Match)
  | unclear(Phase, Phase)     // These two phases fit about as well as each other.
  | wrong_size(percent: Int)  // What came on had this share of the heater's power.
  | unsteady                  // A phase fits on the whole, but not in most of the rounds.

// The median ignores a round that an appliance spoiled. But the median of mere noise can fit by
// chance, so most of the rounds have to bear it out.
pub fn judge_trial(trial: [Response], rating: heater.Watts) -> Fit {
  claim if result is :clear(found) { mostly_fits(trial, rating, found) }
  claim if trial.size > 0 and judge(typical_round(trial), rating) is :clear(found) {
    result == if mostly_fits(trial, rating, found) { :clear(found) } else { :unsteady }
  }

  // A good clamp is recognized, whatever happens in the rest of the rounds.
  claim every found: Match {
    if mostly_fits_well(trial, rating, found) { result == :clear(found) }
  }

  // A response isn't overlooked, and nor is one made out of a few spoiled rounds.
  claim if mostly_responds(trial, rating) { result is not :quiet }
  claim if is_mostly_quiet(trial, rating) { result is :quiet }

  if trial.is_empty() { return :quiet }
  typical = typical_round(trial)
  proof typical_round_is_like_most(typical, trial, rating)
  verdict = judge(typical, rating)
  :clear(found) = verdict else return verdict
  agreeing = trial.count(response => judge(response, rating) == :clear(found))
  if 2 * agreeing > trial.size { verdict } else { :unsteady }
}

fn typical_round(trial: [Response]) -> Response {
  require trial.size > 0

  [typical_rise(trial, :l1), typical_rise(trial, :l2), typical_rise(trial, :l3)]
}

fn typical_rise(trial: [Response], phase: Phase) -> Milliwatts {
  require trial.size > 0
  claim follows_majority(result, trial, Int(phase))

  median.of(rises_on(trial, phase))
}

fn rises_on(trial: [Response], phase: Phase) -> List<Int> {
  trial.map(response => Int(response[Int(phase)]))
}

pub fn judge(response: Response, rating: heater.Watts) -> Fit {
  // A phase is named if it fits clearly, and only then.
  claim every found: Match {
    (result == :clear(found)) == fits_clearly(response, rating, found)
  }

  claim (result is :quiet) == is_quiet(response, rating)

  sizes = [response[0].abs(), response[1].abs(), response[2].abs()]
  (best, runner_up) = top_two(sizes)
  size = sizes[Int(best)]
  expected = 1000 * rating
  if 4 * size < expected { return :quiet }
  if 4 * sizes[Int(runner_up)] > 3 * size { return :unclear(best, runner_up) }
  if 4 * (size - expected).abs() > expected {
    return :wrong_size((100 * size + expected / 2) / expected)
  }

  :clear(Match { phase: best, is_backward: response[Int(best)] < 0 })
}

fn top_two(sizes: [Int; phase_count]) -> (Phase, Phase) {
  [l1, l2, l3] = sizes
  if l1 >= l2 and l1 >= l3 {
    return (:l1, if l2 >= l3 { :l2 } else { :l3 })
  }

  if l2 >= l3 {
    return (:l2, if l1 >= l3 { :l1 } else { :l3 })
  }

  (:l3, if l1 >= l2 { :l1 } else { :l2 })
}

// Turned the right way, the clamp shows 75% to 125% of the heater's power on this phase, and at
// most three quarters as much, either way round, on any other.
pub spec fn fits_clearly(response: Response, rating: Int, found: Match) -> Bool {
  own = Int(found.phase)
  power = if found.is_backward { -response[own] } else { response[own] }
  750 * rating <= power <= 1250 * rating
    and every other in 0..3 { other == own or 4 * response[other].abs() <= 3 * power }
}

pub spec fn mostly_fits(trial: [Response], rating: Int, found: Match) -> Bool {
  2 * trial.count(response => fits_clearly(response, rating, found)) > trial.size
}

// It fits with room to spare. No other phase shows over 56% of the heater's power, where a perfect
// clamp on three phases shows 50%.
spec fn fits_well(response: Response, rating: Int, found: Match) -> Bool {
  fits_clearly(response, rating, found) and every other in 0..3 {
    other == Int(found.phase) or response[other].abs() <= 560 * rating
  }
}

pub spec fn mostly_fits_well(trial: [Response], rating: Int, found: Match) -> Bool {
  2 * trial.count(response => fits_well(response, rating, found)) > trial.size
}

// On some phase, most rounds show at least a quarter of the heater's power, the same way round.
pub spec fn mostly_responds(trial: [Response], rating: Int) -> Bool {
  any phase in 0..3 {
    2 * count_at_least(trial, phase, 250 * rating) > trial.size
      or 2 * count_at_most(trial, phase, -250 * rating) > trial.size
  }
}

pub spec fn is_mostly_quiet(trial: [Response], rating: Int) -> Bool {
  2 * trial.count(response => is_quiet(response, rating)) > trial.size
}

// The clamp shows under a quarter of the heater's power on every phase.
pub spec fn is_quiet(response: Response, rating: Int) -> Bool {
  every phase in 0..3 { response[phase].abs() < 250 * rating }
}

// Whatever the limits above are, a tie is never settled by a guess.
pub proof fn a_tie_is_never_assigned(response: Response, rating: heater.Watts, other: Phase) {
  claim if judge(response, rating) is :clear(found) and other != found.phase {
    response[Int(other)].abs() < response[Int(found.phase)].abs()
  }
}

// Turning a clamp round changes its direction, and never its phase.
pub proof fn turning_keeps_the_phase(response: Response, rating: heater.Watts) {
  claim if judge(response, rating) is :clear(found) {
    judge([-response[0], -response[1], -response[2]], rating)
      == :clear(Match { phase: found.phase, is_backward: not found.is_backward })
  }
}

// The same goes for a whole trial, and any other verdict stays just as it was.
pub proof fn turning_keeps_the_verdict(
  trial: List<Response>,
  turned: List<Response>,
  rating: heater.Watts,
) {
  require is_turned(trial, turned)
  claim judge_trial(turned, rating) == opposite_fit(judge_trial(trial, rating))

  if trial.size > 0 {
    // The typical round is turned like any other.
    prove is_negated(typical_round(trial), typical_round(turned)) by {
      turning_negates_the_median(trial, turned, :l1)
      turning_negates_the_median(trial, turned, :l2)  // Each phase has its own median,
      turning_negates_the_median(trial, turned, :l3)  // and the round is made of all three.
    }

    turning_keeps_a_rounds_verdict(typical_round(trial), typical_round(turned), rating)
    if judge(typical_round(trial), rating) is :clear(found) {
      turning_keeps_the_majority(trial, turned, rating, found)
    }
  }
}

// The second trial is what the first one's clamp would have shown the other way round.
pub spec fn is_turned(trial: [Response], turned: [Response]) -> Bool {
  turned.size == trial.size and every i, response in trial { is_negated(response, turned[i]) }
}

pub spec fn is_negated(response: Response, turned: Response) -> Bool {
  every phase in 0..3 { turned[phase] == -response[phase] }
}

pub spec fn opposite(found: Match) -> Match {
  Match { phase: found.phase, is_backward: not found.is_backward }
}

pub spec fn opposite_fit(verdict: Fit) -> Fit {
  if verdict is :clear(found) { :clear(opposite(found)) } else { verdict }
}
