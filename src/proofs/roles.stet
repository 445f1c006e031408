// What follows from the claims on `assign`: good clamps are assigned, however they went on.
part of roles

// However trials are judged, a clamp that plainly saw the heater, and only where it should have,
// isn't left out unless it shifted the current too much.
pub proof fn a_good_circuit_clamp_earns_its_wire(
  seen: Evidence,
  rating: heater.Watts,
  circuit: Size,
  found: Match,
) {
  require not chip.is_main(seen.socket)
  require circuit < seen.trials.size
    and fit.mostly_fits_well(seen.trials[circuit].real, rating, found)
  require every other, trial in seen.trials {
    other == circuit or fit.is_mostly_quiet(trial.real, rating)
  }

  require keeps_in_step(seen, rating)
  claim grade_in(seen, rating) is some(grade)
    and earns(seen, rating, :circuit(circuit), found, grade)
}

pub proof fn a_good_main_clamp_earns_its_wire(seen: Evidence, rating: heater.Watts, found: Match) {
  require chip.is_main(seen.socket)
  require any trial in seen.trials { fit.mostly_fits_well(trial.real, rating, found) }
  require every trial in seen.trials {
    fit.mostly_fits_well(trial.real, rating, found) or fit.is_mostly_quiet(trial.real, rating)
  }

  require keeps_in_step(seen, rating)
  claim grade_in(seen, rating) is some(grade)
    and earns(seen, rating, :main(found.phase), found, grade)
}

spec fn keeps_in_step(seen: Evidence, rating: heater.Watts) -> Bool {
  clear = accuracy.clear_trials(seen.trials, rating)
  accuracy.mostly_keeps_in_step(clear, :lag, :refusal)
    and accuracy.mostly_keeps_in_step(clear, :lead, :refusal)
}

// Whatever else is so, a clamp that the heater showed to be over the limit for a refusal has no
// wire.
pub proof fn a_clamp_that_shifts_too_much_is_never_assigned(
  evidence: List<Evidence>,
  rating: heater.Watts,
  at: Size,
  way: accuracy.Way,
) {
  require at < evidence.size
  claim if accuracy.mostly_shifts_over(
    accuracy.clear_trials(evidence[at].trials, rating),
    way,
    :refusal,
  ) {
    assign(evidence, rating)[at].role is :unassigned(_)
  }
}

// And one that's over the limit for a warning is never used without that warning.
pub proof fn a_small_shift_is_never_overlooked(
  evidence: List<Evidence>,
  rating: heater.Watts,
  at: Size,
  way: accuracy.Way,
) {
  require at < evidence.size
  claim if assign(evidence, rating)[at].role is :assigned(_, _, grade)
      and accuracy.mostly_shifts_over(
        accuracy.clear_trials(evidence[at].trials, rating),
        way,
        :warning,
      ) {
    grade.has_shift_warning
  }
}

// Take two clamps that are each used in place of the other, in two fittings of a house. Whatever
// their sockets and directions, and whatever the other clamps are, they have the same reading.
pub proof fn only_a_tie_depends_on_the_fitting(
  evidence: List<Evidence>,
  refitted: List<Evidence>,
  rating: heater.Watts,
  first: Refit,
  second: Refit,
  wire: Wire,
) {
  require is_refit(first, evidence, refitted), is_refit(second, evidence, refitted)
  claim if is_used_instead(
    assign(evidence, rating),
    evidence,
    rating,
    first.from,
    second.from,
    wire,
  ) and is_used_instead(assign(refitted, rating), refitted, rating, second.to, first.to, wire) {
    grade_in(evidence[first.from], rating)?.reading
      == grade_in(evidence[second.from], rating)?.reading
  } by {
    truer_is_used(assign(evidence, rating), evidence, rating, first.from, second.from, wire)
    truer_is_used(assign(refitted, rating), refitted, rating, second.to, first.to, wire)

    // Neither reading changed, so each is at least as true as the other.
    refitting_keeps_the_grade(evidence[first.from], refitted[first.to], first.was_turned, rating)
    refitting_keeps_the_grade(evidence[second.from], refitted[second.to], second.was_turned, rating)
  }
}

proof fn truer_is_used(
  findings: List<Finding>,
  evidence: List<Evidence>,
  rating: heater.Watts,
  used: Size,
  unused: Size,
  wire: Wire,
) {
  require has_no_wire_twice(findings), gives_only_what_is_due(findings, evidence, rating)
  require gives_all_that_is_due(findings, evidence, rating)
  require used < findings.size, unused < findings.size
  require is_used_instead(findings, evidence, rating, used, unused, wire)
  claim grade_in(evidence[used], rating) is some(grade)
    and grade_in(evidence[unused], rating) is some(other)
    and (used == unused or is_preferred(grade, used, other, unused))
}

proof fn refitting_keeps_the_grade(
  seen: Evidence,
  refitted: Evidence,
  was_turned: Bool,
  rating: heater.Watts,
) {
  require is_refitted(seen, refitted, was_turned)
  claim grade_in(refitted, rating) == grade_in(seen, rating)

  if was_turned {
    accuracy.turning_keeps_the_rounds(seen.trials, refitted.trials, rating)
  }
}

spec fn grade_in(seen: Evidence, rating: heater.Watts) -> Grade? {
  clear = accuracy.clear_trials(seen.trials, rating)
  if clear.size > 0 { accuracy.grade_of(clear, rating) } else { none }
}

// A clamp's position in the evidence before and after it was refitted.
pub data Refit { from: Size, to: Size, was_turned: Bool }

spec fn is_refit(refit: Refit, evidence: [Evidence], refitted: [Evidence]) -> Bool {
  refit.from < evidence.size
    and refit.to < refitted.size
    and is_refitted(evidence[refit.from], refitted[refit.to], refit.was_turned)
}

// One clamp has the wire, and another would have had it.
spec fn is_used_instead(
  findings: [Finding],
  evidence: [Evidence],
  rating: heater.Watts,
  used: Size,
  unused: Size,
  wire: Wire,
) -> Bool {
  require findings.size == evidence.size, used < findings.size, unused < findings.size

  is_on(findings[used], wire) and any found: Match {
    any grade: Grade {
      earns(evidence[unused], rating, wire, found, grade)
        and not is_overruled(findings, evidence, rating, wire, found.phase)
    }
  }
}

// A clamp earns the same wire and phase in any socket of its kind, and either way round. Only its
// direction changes, if it was turned.
pub proof fn refitting_keeps_the_wire(
  seen: Evidence,
  refitted: Evidence,
  was_turned: Bool,
  rating: heater.Watts,
  wire: Wire,
  found: Match,
  grade: Grade,
) {
  require is_refitted(seen, refitted, was_turned)
  claim earns(refitted, rating, wire, turned_if(was_turned, found), grade)
    == earns(seen, rating, wire, found, grade)

  if was_turned {
    fits = verdicts(seen.trials, rating)
    turned = verdicts(refitted.trials, rating)
    prove every i, each in fits { turned[i] == fit.opposite_fit(each) } by {
      fit.turning_keeps_the_verdict(seen.trials[i].real, refitted.trials[i].real, rating)
    }

    turning_keeps_the_fits(fits, turned, found)
    accuracy.turning_keeps_the_rounds(seen.trials, refitted.trials, rating)
  }
}

// So whichever clamps are turned round, the same ones end up on the same wires.
pub proof fn turning_keeps_the_roles(
  evidence: List<Evidence>,
  refitted: List<Evidence>,
  was_turned: List<Bool>,
  rating: heater.Watts,
) {
  require refitted.size == evidence.size and was_turned.size == evidence.size
  require every i, seen in evidence { is_refitted(seen, refitted[i], was_turned[i]) }
  claim every i, finding in assign(evidence, rating) {
    is_same_role(finding.role, assign(refitted, rating)[i].role, was_turned[i])
  }

  was = assign(evidence, rating)
  now = assign(refitted, rating)

  // The main clamps come first, since nothing overrules them.
  prove every i, finding in was { main_phase(finding) == main_phase(now[i]) } by {
    if finding.role is :assigned(:main(_), _, _) {
      keeps_its_wire(evidence, refitted, was_turned, rating, was, now, i)
    } else if now[i].role is :assigned(:main(_), _, _) {
      keeps_its_wire(refitted, evidence, was_turned, rating, now, was, i)
    }
  }

  prove every i, seen in evidence { is_clear_alike(seen, refitted[i], rating) } by {
    refitting_keeps_what_is_clear(seen, refitted[i], was_turned[i], rating)
  }

  same_mains_overrule_alike(was, now, evidence, refitted, rating)
  prove every i in 0..evidence.size { is_same_role(was[i].role, now[i].role, was_turned[i]) } by {
    if was[i].role is :assigned(_, _, _) {
      keeps_its_wire(evidence, refitted, was_turned, rating, was, now, i)
    } else if now[i].role is :assigned(_, _, _) {
      keeps_its_wire(refitted, evidence, was_turned, rating, now, was, i)
    }
  }
}

// If the clamp lost its wire to another, each would have to be preferred to the other.
proof fn keeps_its_wire(
  evidence: List<Evidence>,
  refitted: List<Evidence>,
  was_turned: List<Bool>,
  rating: heater.Watts,
  was: List<Finding>,
  now: List<Finding>,
  at: Int,
) {
  require refitted.size == evidence.size and was_turned.size == evidence.size
  require every i, seen in evidence { is_refitted(seen, refitted[i], was_turned[i]) }
  require has_no_wire_twice(was)
  require gives_only_what_is_due(was, evidence, rating),
    gives_all_that_is_due(was, evidence, rating)
  require gives_only_what_is_due(now, refitted, rating),
    gives_all_that_is_due(now, refitted, rating)
  require 0 <= at < was.size
  require was[at].role is :assigned(wire, _, _) and every phase: Phase {
    is_overruled(now, refitted, rating, wire, phase)
      == is_overruled(was, evidence, rating, wire, phase)
  }

  claim is_same_role(was[at].role, now[at].role, was_turned[at])

  if was[at].role is :assigned(wire, found, grade) {
    refitting_keeps_the_wire(evidence[at], refitted[at], was_turned[at], rating, wire, found, grade)
    prove every j, used in now {
      if j != at and used.role is :assigned(own, _, its_grade) and own == wire {
        is_preferred(grade, at, its_grade, j)
      }
    } by {
      if used.role is :assigned(_, its_match, its_grade) {
        former = turned_if(was_turned[j], its_match)
        refitting_keeps_the_wire(
          evidence[j],
          refitted[j],
          was_turned[j],
          rating,
          wire,
          former,
          its_grade,
        )
        prove gives_way(was, j, wire, its_grade)
      }
    }
  }
}

spec fn has_same_mains(was: [Finding], now: [Finding]) -> Bool {
  now.size == was.size and every i, finding in was { main_phase(finding) == main_phase(now[i]) }
}

spec fn main_phase(finding: Finding) -> Phase? {
  if finding.role is :assigned(:main(phase), _, _) { phase } else { none }
}

spec fn is_clear_alike(seen: Evidence, refitted: Evidence, rating: heater.Watts) -> Bool {
  refitted.trials.size == seen.trials.size and every circuit, trial in seen.trials {
    (fit.judge_trial(trial.real, rating) is :clear(_))
      == (fit.judge_trial(refitted.trials[circuit].real, rating) is :clear(_))
  }
}

proof fn refitting_keeps_what_is_clear(
  seen: Evidence,
  refitted: Evidence,
  was_turned: Bool,
  rating: heater.Watts,
) {
  require is_refitted(seen, refitted, was_turned)
  claim is_clear_alike(seen, refitted, rating)

  if was_turned {
    prove every i, trial in seen.trials {
      fit.judge_trial(refitted.trials[i].real, rating)
        == fit.opposite_fit(fit.judge_trial(trial.real, rating))
    } by {
      fit.turning_keeps_the_verdict(trial.real, refitted.trials[i].real, rating)
    }
  }
}

proof fn same_mains_overrule_alike(
  was: [Finding],
  now: [Finding],
  evidence: [Evidence],
  refitted: [Evidence],
  rating: heater.Watts,
) {
  require was.size == evidence.size, refitted.size == evidence.size, has_same_mains(was, now)
  require every i, seen in evidence { is_clear_alike(seen, refitted[i], rating) }
  claim every wire: Wire {
    every phase: Phase {
      is_overruled(now, refitted, rating, wire, phase)
        == is_overruled(was, evidence, rating, wire, phase)
    }
  }

  prove every circuit: Size {
    every i, finding in was {
      is_main_for(circuit, finding, evidence[i], rating)
        == is_main_for(circuit, now[i], refitted[i], rating)
    }
  }
}

pub spec fn is_same_role(was: Role, now: Role, was_turned: Bool) -> Bool {
  match was {
    :assigned(wire, found, grade) => now == :assigned(wire, turned_if(was_turned, found), grade)
    :unassigned(_) => now is :unassigned(_)
  }
}

spec fn turned_if(was_turned: Bool, found: Match) -> Match {
  if was_turned { fit.opposite(found) } else { found }
}

proof fn turning_keeps_the_fits(fits: [Fit], turned: [Fit], found: Match) {
  require turned.size == fits.size and every i, each in fits { turned[i] == fit.opposite_fit(each) }
  claim fits_main(turned, fit.opposite(found)) == fits_main(fits, found)
  claim every circuit: Size {
    fits_circuit(turned, circuit, fit.opposite(found)) == fits_circuit(fits, circuit, found)
  }

  prove turned.count(each => each is :clear(_)) == fits.count(each => each is :clear(_))
}

spec fn is_refitted(seen: Evidence, refitted: Evidence, was_turned: Bool) -> Bool {
  chip.is_main(refitted.socket) == chip.is_main(seen.socket)
    and if was_turned {
      refitted.trials.size == seen.trials.size
        and every i, trial in seen.trials { accuracy.is_turned(trial, refitted.trials[i]) }
    } else {
      refitted.trials == seen.trials
    }
}
