// Gives each socket its role, from what its clamp saw as the heater visited every circuit.
must only panic explicitly

part proofs/roles

import ./accuracy { Grade, Reading }
import ./chip { Phase, Socket }
import ./fit { Fit, Match, Trial }
import ./heater

// One socket's trials, in the order of the circuits.
pub data Evidence { socket: Socket, trials: List<Trial> }

pub type Wire = main(Phase) | circuit(Size)
pub type Role = assigned(Wire, Match, Grade) | unassigned(Reason)
pub data Finding { socket: Socket, role: Role }

pub type Reason =
  | no_response  // The socket may well be empty.
  | unclear(Phase, Phase)
  | wrong_size(percent: Int)
  | unsteady
  | several_circuits
  | inconsistent
  | shifts_too_much
  | other_phase(fitted: Phase, circuit: Size, by_mains: Phase)
  | same_wire_as(Socket)

// The evidence is in the order of the sockets.
pub fn assign(evidence: [Evidence], rating: heater.Watts) -> List<Finding> {
  claim result.size == evidence.size
  claim every i, finding in result { is_supported(finding, evidence[i], rating) }
  claim has_no_wire_twice(result)
  claim gives_only_what_is_due(result, evidence, rating)
  claim gives_all_that_is_due(result, evidence, rating)

  alone = evidence.map(seen => Finding { socket: seen.socket, role: role_of(seen, rating) })

  // Only the main clamps that are used have a say in a circuit's phase. And a clamp that they
  // overrule mustn't take a wire from another, so the circuits' wires are settled afterward.
  mains = one_per_wire(alone)
  checked = alone.map(finding => check_phase(finding, mains, evidence, rating))
  findings = one_per_wire(checked)
  proof {
    prove every i, finding in alone {
      if finding.role is :assigned(:main(phase), _, _) {
        is_truest(checked, i, :main(phase)) == is_truest(alone, i, :main(phase))
      }
    }

    same_mains_overrule_alike(mains, findings, evidence, evidence, rating)
  }

  findings
}

// A clamp is only given a wire that it has earned, and on a phase that the main clamps allow.
spec fn gives_only_what_is_due(
  findings: [Finding],
  evidence: [Evidence],
  rating: heater.Watts,
) -> Bool {
  findings.size == evidence.size and every i, finding in findings {
    if finding.role is :assigned(wire, found, grade) {
      earns(evidence[i], rating, wire, found, grade)
        and not is_overruled(findings, evidence, rating, wire, found.phase)
    }
  }
}

// And it's always given that wire, unless it names a clamp that has it and is to be preferred.
spec fn gives_all_that_is_due(
  findings: [Finding],
  evidence: [Evidence],
  rating: heater.Watts,
) -> Bool {
  findings.size == evidence.size and every i, finding in findings {
    every wire: Wire {
      every found: Match {
        every grade: Grade {
          if earns(evidence[i], rating, wire, found, grade)
              and not is_overruled(findings, evidence, rating, wire, found.phase) {
            finding.role == :assigned(wire, found, grade) or gives_way(findings, i, wire, grade)
          }
        }
      }
    }
  }
}

fn one_per_wire(findings: [Finding]) -> List<Finding> {
  claim result.size == findings.size and has_no_wire_twice(result)
  claim every at, finding in findings {
    result[at].socket == finding.socket and match finding.role {
      :assigned(wire, _, grade) => if is_truest(findings, at, wire) {
        result[at] == finding
      } else {
        gives_way(result, at, wire, grade)
      }
      :unassigned(_) => result[at] == finding
    }
  }

  List.filled_by(findings.size, at => {
    finding = findings[at]
    :assigned(wire, _, _) = finding.role else return finding
    best = truest_on(findings, wire) else panic("this clamp is on that wire")
    if best == at { return finding }
    Finding { ..finding, role: :unassigned(:same_wire_as(findings[best].socket)) }
  })
}

// The position of the truest clamp on a wire. Of those that read the same, it's the first.
fn truest_on(findings: [Finding], wire: Wire) -> Size? {
  claim match result {
    some(at) => is_truest(findings, at, wire)
    none => not has_clamp(findings, wire)
  }

  var best: Size? = none, best_reading: Reading = 0
  for at, finding in findings {
    invariant match best {
      some(i) => i < at
        and findings[i].role is :assigned(own, _, grade)
        and own == wire
        and grade.reading == best_reading
        and every j in 0..at {
          if j != i and findings[j].role is :assigned(other, _, its_grade) and other == wire {
            is_preferred(grade, i, its_grade, j)
          }
        }
      none => every j in 0..at { not is_on(findings[j], wire) }
    }

    :assigned(own, _, grade) = finding.role else continue
    if own == wire and (best is none or accuracy.is_truer(grade.reading, best_reading)) {
      (best, best_reading) = (at, grade.reading)
    }
  }

  best
}

// The clamp at this position is on the wire, and is to be preferred to every other that is.
spec fn is_truest(findings: [Finding], at: Int, wire: Wire) -> Bool {
  0 <= at < findings.size
    and findings[at].role is :assigned(own, _, grade)
    and own == wire
    and every j, other in findings {
      if j != at and other.role is :assigned(its_wire, _, its_grade) and its_wire == wire {
        is_preferred(grade, at, its_grade, j)
      }
    }
}

// The clamp at this position is refused in favor of the one that has the wire.
spec fn gives_way(findings: [Finding], at: Int, wire: Wire, grade: Grade) -> Bool {
  require 0 <= at < findings.size

  any j, used in findings {
    used.role is :assigned(own, _, its_grade)
      and own == wire
      and is_preferred(its_grade, j, grade, at)
      and findings[at].role == :unassigned(:same_wire_as(used.socket))
  }
}

// The reading that's nearest to 100 is preferred, then the lower one, and then the earlier clamp.
spec fn is_preferred(grade: Grade, at: Int, other_grade: Grade, other_at: Int) -> Bool {
  (reading, other) = (grade.reading, other_grade.reading)
  if reading == other { return at < other_at }
  if reading + other == 200 { return reading < other }
  (reading - 100).abs() < (other - 100).abs()
}

fn check_phase(
  finding: Finding,
  mains: [Finding],
  evidence: [Evidence],
  rating: heater.Watts,
) -> Finding {
  require mains.size == evidence.size
  claim result.socket == finding.socket
  claim if finding.role is :assigned(wire, found, _)
      and is_overruled(mains, evidence, rating, wire, found.phase) {
    result.role is :unassigned(:other_phase(_, _, _))
  } else {
    result == finding
  }

  :assigned(:circuit(circuit), found, _) = finding.role else return finding
  by_mains = phase_by_mains(circuit, mains, evidence, rating) else return finding
  if by_mains == found.phase { return finding }
  Finding { ..finding, role: :unassigned(:other_phase(found.phase, circuit, by_mains)) }
}

// The phase of the one main clamp that fitted this circuit's heater, or none unless just one did.
fn phase_by_mains(
  circuit: Size,
  findings: [Finding],
  evidence: [Evidence],
  rating: heater.Watts,
) -> Phase? {
  require findings.size == evidence.size
  claim every phase: Phase {
    is_overruled(findings, evidence, rating, :circuit(circuit), phase)
      == (result is some(only) and only != phase)
  }

  var only: Phase? = none
  spec var only_at = -1
  for i, finding in findings {
    invariant every j in 0..i {
      is_main_for(circuit, findings[j], evidence[j], rating) == (j == only_at)
    }

    invariant match only {
      some(phase) => 0 <= only_at < i and is_on(findings[only_at], :main(phase))
      none => only_at == -1
    }

    phase = main_phase_for(circuit, finding, evidence[i], rating) else continue
    if only is not none { return none }
    only = phase
    spec only_at = i
  }

  only
}

// Just one of the assigned main clamps fitted this circuit's heater, and it's on another phase.
spec fn is_overruled(
  findings: [Finding],
  evidence: [Evidence],
  rating: heater.Watts,
  wire: Wire,
  phase: Phase,
) -> Bool {
  require findings.size == evidence.size

  wire is :circuit(circuit) and any i, finding in findings {
    is_main_for(circuit, finding, evidence[i], rating)
      and not is_on(finding, :main(phase))
      and every j, other in findings {
        j == i or not is_main_for(circuit, other, evidence[j], rating)
      }
  }
}

spec fn is_main_for(circuit: Size, finding: Finding, seen: Evidence, rating: heater.Watts) -> Bool {
  finding.role is :assigned(:main(_), _, _)
    and circuit < seen.trials.size
    and fit.judge_trial(seen.trials[circuit].real, rating) is :clear(_)
}

// Two assigned main clamps fitted this circuit's heater clearly. A circuit is on just one phase, so
// one of them has been taken for a phase that it isn't on.
pub data Overlap { circuit: Size, first: Socket, second: Socket }

// The first such circuit, and the first two such clamps.
pub fn first_overlap(
  circuit_count: Size,
  findings: [Finding],
  evidence: [Evidence],
  rating: heater.Watts,
) -> Overlap? {
  require findings.size == evidence.size
  claim every circuit in 0..if result is some(found) { found.circuit } else { circuit_count } {
    not has_two_mains(circuit, findings, evidence, rating)
  }

  claim if result is some(found) {
    found.circuit < circuit_count and are_first_mains(found, findings, evidence, rating)
  }

  for circuit in 0..circuit_count {
    var earlier: Size? = none
    for i, finding in findings {
      invariant if earlier is some(first) { first < i }
      invariant every j in 0..i {
        is_main_for(circuit, findings[j], evidence[j], rating) == (earlier == some(j))
      }

      if main_phase_for(circuit, finding, evidence[i], rating) is none { continue }
      if earlier is some(first) {
        return Overlap { circuit, first: findings[first].socket, second: finding.socket }
      }

      earlier = i
    }
  }

  none
}

spec fn has_two_mains(
  circuit: Size,
  findings: [Finding],
  evidence: [Evidence],
  rating: heater.Watts,
) -> Bool {
  require findings.size == evidence.size

  any i, later in findings {
    is_main_for(circuit, later, evidence[i], rating)
      and any j in 0..i { is_main_for(circuit, findings[j], evidence[j], rating) }
  }
}

spec fn are_first_mains(
  overlap: Overlap,
  findings: [Finding],
  evidence: [Evidence],
  rating: heater.Watts,
) -> Bool {
  require findings.size == evidence.size

  any second in 0..findings.size {
    any first in 0..second {
      (findings[first].socket, findings[second].socket) == (overlap.first, overlap.second)
        and every i in 0..second + 1 {
          is_main_for(overlap.circuit, findings[i], evidence[i], rating)
            == (i == first or i == second)
        }
    }
  }
}

// The clamp's phase, if it's an assigned main clamp that fitted this circuit's heater clearly.
fn main_phase_for(circuit: Size, finding: Finding, seen: Evidence, rating: heater.Watts) -> Phase? {
  claim (result is not none) == is_main_for(circuit, finding, seen, rating)
  claim if result is some(phase) { is_on(finding, :main(phase)) }

  :assigned(:main(phase), _, _) = finding.role else return none
  trial = try seen.trials.get(circuit)
  if fit.judge_trial(trial.real, rating) is :clear(_) { phase } else { none }
}

// If a clamp is assigned, its phase and direction fitted clearly: for a circuit's clamp on that
// circuit, with no response on any other, and for a main clamp on at least one. Unlike `earns`,
// this reads the rounds themselves, and not the verdicts on them.
spec fn is_supported(finding: Finding, seen: Evidence, rating: Int) -> Bool {
  finding.socket == seen.socket and match finding.role {
    :assigned(:circuit(circuit), found, _) => circuit < seen.trials.size
      and fit.mostly_fits(seen.trials[circuit].real, rating, found)
      and every other, trial in seen.trials {
        other == circuit or not fit.mostly_responds(trial.real, rating)
      }
    :assigned(:main(phase), found, _) => phase == found.phase
      and any trial in seen.trials { fit.mostly_fits(trial.real, rating, found) }
    :unassigned(_) => true
  }
}

// Whether the clamp is on this wire, with this phase, direction and grade, going by its own
// trials.
spec fn earns(
  seen: Evidence,
  rating: heater.Watts,
  wire: Wire,
  found: Match,
  grade: Grade,
) -> Bool {
  clear = accuracy.clear_trials(seen.trials, rating)
  fits_wire(seen, rating, wire, found)
    and clear.size > 0
    and not accuracy.shifts_over(clear, :refusal)
    and grade == accuracy.grade_of(clear, rating)
}

spec fn fits_wire(seen: Evidence, rating: heater.Watts, wire: Wire, found: Match) -> Bool {
  fits = verdicts(seen.trials, rating)
  match wire {
    :main(phase) => chip.is_main(seen.socket) and phase == found.phase and fits_main(fits, found)
    :circuit(circuit) => not chip.is_main(seen.socket) and fits_circuit(fits, circuit, found)
  }
}

// It fits clearly on most of the circuits where it responds, and has no other clear fit.
spec fn fits_main(fits: [Fit], found: Match) -> Bool {
  2 * fits.count(each => each is :clear(_)) > fits.count(each => each is not :quiet)
    and every each in fits {
      if each is :clear(other) { other == found }
    }
}

// It fits clearly on this circuit, and is quiet on all the others.
spec fn fits_circuit(fits: [Fit], circuit: Int, found: Match) -> Bool {
  0 <= circuit < fits.size
    and fits[circuit] == :clear(found)
    and every other, each in fits { other == circuit or each is :quiet }
}

pub spec fn is_on(finding: Finding, wire: Wire) -> Bool {
  finding.role is :assigned(own, _, _) and own == wire
}

pub spec fn has_clamp(findings: [Finding], wire: Wire) -> Bool {
  any finding in findings { is_on(finding, wire) }
}

pub spec fn has_no_wire_twice(findings: [Finding]) -> Bool {
  every i, later in findings {
    every j in 0..i {
      if later.role is :assigned(a, _, _) and findings[j].role is :assigned(b, _, _) { a != b }
    }
  }
}

pub fn clamp_on(findings: [Finding], wire: Wire) -> (Socket, Match)? {
  claim match result {
    some((socket, found)) => any finding in findings {
      finding.socket == socket
        and finding.role is :assigned(own, its_match, _)
        and (own, its_match) == (wire, found)
    }
    none => every finding in findings {
      if finding.role is :assigned(other, _, _) { other != wire }
    }
  }

  for finding in findings {
    if finding.role is :assigned(other, found, _) and other == wire {
      return (finding.socket, found)
    }
  }

  none
}

fn role_of(seen: Evidence, rating: heater.Watts) -> Role {
  claim is_supported(Finding { socket: seen.socket, role: result }, seen, rating)
  claim every wire: Wire {
    every found: Match {
      every grade: Grade {
        (result == :assigned(wire, found, grade)) == earns(seen, rating, wire, found, grade)
      }
    }
  }

  fits = verdicts(seen.trials, rating)
  (wire, found) = (if chip.is_main(seen.socket) {
    main_wire(fits)
  } else {
    circuit_wire(fits)
  }) catch reason {
    return :unassigned(reason)
  }

  clear = accuracy.clear_trials(seen.trials, rating)
  if accuracy.shifts_over(clear, :refusal) { return :unassigned(:shifts_too_much) }
  :assigned(wire, found, accuracy.grade_of(clear, rating))
}

fn verdicts(trials: [Trial], rating: heater.Watts) -> List<Fit> {
  claim result.size == trials.size
  claim every i, trial in trials { result[i] == fit.judge_trial(trial.real, rating) }

  trials.map(trial => fit.judge_trial(trial.real, rating))
}

// A circuit's clamp has to see the heater on that circuit alone.
fn circuit_wire(fits: [Fit]) -> (Wire, Match) {
  circuit = fits.find_where(each => each is not :quiet) else fail Reason.no_response
  if fits[circuit + 1..].any(each => each is not :quiet) { fail Reason.several_circuits }
  (:circuit(circuit), match_in(fits[circuit]))
}

// A main clamp sees the heater on every circuit of its phase, along with all that switches on and
// off there. So it's enough if most of those fit clearly, as long as the clear ones agree.
fn main_wire(fits: [Fit]) -> (Wire, Match) {
  claim if succeeds {
    result.0 == :main(result.1.phase) and fits_main(fits, result.1)
  }

  claim every found: Match {
    if fits_main(fits, found) { succeeds and result.1 == found }
  }

  clear = fits.filter(each => each is :clear(_))
  doubtful = fits.filter(each => each is :unclear(_, _) | :wrong_size(_) | :unsteady)
  prove clear.size + doubtful.size == fits.count(each => each is not :quiet)
  if clear.any(each => each != clear[0]) { fail Reason.inconsistent }
  found = match_in(if clear.size > doubtful.size { clear[0] } else { doubtful.first() else :quiet })
  (:main(found.phase), found)
}

fn match_in(verdict: Fit) -> Match {
  match verdict {
    :clear(found) => found
    :quiet => fail Reason.no_response
    :unclear(best, runner_up) => fail Reason.unclear(best, runner_up)
    :wrong_size(percent) => fail Reason.wrong_size(percent)
    :unsteady => fail Reason.unsteady
  }
}
