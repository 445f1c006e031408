// What follows from the claims on `assign`: good clamps are assigned, however they went on.
part of roles

// However trials are judged, a clamp that plainly saw the heater, and only where it should have,
// isn't left out.
pub proof fn a_good_circuit_clamp_earns_its_wire(
  seen: Evidence,
  rating: heater.Watts,
  circuit: Size,
  found: Match,
) {
  require not chip.is_main(seen.socket)
  require circuit < seen.trials.size
    and fit.mostly_fits_well(seen.trials[circuit].real, rating, found)
  require every other, trial in seen.trials {
    other == circuit or fit.is_mostly_quiet(trial.real, rating)
  }

  claim fits_wire(seen, rating, :circuit(circuit), found)
}

pub proof fn a_good_main_clamp_earns_its_wire(seen: Evidence, rating: heater.Watts, found: Match) {
  require chip.is_main(seen.socket)
  require any trial in seen.trials { fit.mostly_fits_well(trial.real, rating, found) }
  require every trial in seen.trials {
    fit.mostly_fits_well(trial.real, rating, found) or fit.is_mostly_quiet(trial.real, rating)
  }

  claim fits_wire(seen, rating, :main(found.phase), found)
}

// A clamp earns the same wire and phase in any socket of its kind, and either way round. Only its
// direction changes, if it was turned.
pub proof fn refitting_keeps_the_wire(
  seen: Evidence,
  refitted: Evidence,
  was_turned: Bool,
  rating: heater.Watts,
  wire: Wire,
  found: Match,
  reading: Reading,
) {
  require is_refitted(seen, refitted, was_turned)
  claim earns(refitted, rating, wire, turned_if(was_turned, found), reading)
    == earns(seen, rating, wire, found, reading)

  if was_turned {
    fits = verdicts(seen.trials, rating)
    turned = verdicts(refitted.trials, rating)
    prove every i, each in fits { turned[i] == fit.opposite_fit(each) } by {
      fit.turning_keeps_the_verdict(seen.trials[i].real, refitted.trials[i].real, rating)
    }

    turning_keeps_the_fits(fits, turned, found)
  }
}

// So whichever clamps are turned round, the same ones end up on the same wires.
pub proof fn turning_keeps_the_roles(
  evidence: List<Evidence>,
  refitted: List<Evidence>,
  was_turned: List<Bool>,
  rating: heater.Watts,
) {
  require refitted.size == evidence.size and was_turned.size == evidence.size
  require every i, seen in evidence { is_refitted(seen, refitted[i], was_turned[i]) }
  claim every i, finding in assign(evidence, rating) {
    is_same_role(finding.role, assign(refitted, rating)[i].role, was_turned[i])
  }

  was = assign(evidence, rating)
  now = assign(refitted, rating)
  prove every i in 0..evidence.size { is_same_role(was[i].role, now[i].role, was_turned[i]) } by {
    if was[i].role is :assigned(wire, found, reading) {
      refitting_keeps_the_wire(
        evidence[i],
        refitted[i],
        was_turned[i],
        rating,
        wire,
        found,
        reading,
      )
    } else if now[i].role is :assigned(wire, found, reading) {
      refitting_keeps_the_wire(
        evidence[i],
        refitted[i],
        was_turned[i],
        rating,
        wire,
        turned_if(was_turned[i], found),
        reading,
      )
    }
  }
}

pub spec fn is_same_role(was: Role, now: Role, was_turned: Bool) -> Bool {
  match was {
    :assigned(wire, found, reading) => now == :assigned(wire, turned_if(was_turned, found), reading)
    :unassigned(_) => now is :unassigned(_)
  }
}

spec fn turned_if(was_turned: Bool, found: Match) -> Match {
  if was_turned { fit.opposite(found) } else { found }
}

proof fn turning_keeps_the_fits(fits: [Fit], turned: [Fit], found: Match) {
  require turned.size == fits.size and every i, each in fits { turned[i] == fit.opposite_fit(each) }
  claim fits_main(turned, fit.opposite(found)) == fits_main(fits, found)
  claim every circuit: Size {
    fits_circuit(turned, circuit, fit.opposite(found)) == fits_circuit(fits, circuit, found)
  }

  prove turned.count(each => each is :clear(_)) == fits.count(each => each is :clear(_))
}

spec fn is_refitted(seen: Evidence, refitted: Evidence, was_turned: Bool) -> Bool {
  chip.is_main(refitted.socket) == chip.is_main(seen.socket)
    and if was_turned {
      refitted.trials.size == seen.trials.size and every i, trial in seen.trials {
        fit.is_turned(trial.real, refitted.trials[i].real)
          and fit.is_turned(trial.reactive, refitted.trials[i].reactive)
      }
    } else {
      refitted.trials == seen.trials
    }
}
