// Gives each socket its role, from what its clamp saw as the heater visited every circuit.
must only panic explicitly

import ./chip { Phase, Socket }
import ./fit { Fit, Match, Trial }
import ./heater

// One socket's trials, in the order of the circuits.
pub data Evidence { socket: Socket, trials: List<Trial> }

pub type Wire = main(Phase) | circuit(Size)
pub type Role = assigned(Wire, Match) | unassigned(Reason)
pub data Finding { socket: Socket, role: Role }

pub type Reason =
  | no_response  // The socket may well be empty.
  | unclear(Phase, Phase)
  | wrong_size(percent: Int)
  | unsteady
  | several_circuits
  | inconsistent
  | same_wire_as(Socket)

pub fn assign(evidence: [Evidence], rating: heater.Watts) -> List<Finding> {
  claim result.size == evidence.size
  claim every i, finding in result { is_supported(finding, evidence[i], rating) }
  claim has_no_wire_twice(result)

  var findings = List<Finding>()
  for seen in evidence {
    var role = role_of(seen, rating)
    if role is :assigned(wire, _) and clamp_on(findings, wire) is some((first, _)) {
      role = :unassigned(:same_wire_as(first))
    }

    findings.push(Finding { socket: seen.socket, role })
  }

  findings
}

// If a clamp is assigned, its phase and direction fitted clearly: on its own circuit, or for a main
// clamp on at least one.
spec fn is_supported(finding: Finding, seen: Evidence, rating: Int) -> Bool {
  finding.socket == seen.socket and match finding.role {
    :assigned(:circuit(circuit), found) =>
      circuit < seen.trials.size and fit.mostly_fits(seen.trials[circuit], rating, found)
    :assigned(:main(phase), found) => phase == found.phase
      and any trial in seen.trials { fit.mostly_fits(trial, rating, found) }
    :unassigned(_) => true
  }
}

spec fn has_no_wire_twice(findings: [Finding]) -> Bool {
  every i, later in findings {
    every j in 0..i {
      if later.role is :assigned(a, _) and findings[j].role is :assigned(b, _) { a != b }
    }
  }
}

pub fn clamp_on(findings: [Finding], wire: Wire) -> (Socket, Match)? {
  claim match result {
    some((socket, found)) => findings.has(Finding { socket, role: :assigned(wire, found) })
    none => every finding in findings {
      if finding.role is :assigned(other, _) { other != wire }
    }
  }

  for finding in findings {
    if finding.role is :assigned(other, found) and other == wire { return (finding.socket, found) }
  }

  none
}

fn role_of(seen: Evidence, rating: heater.Watts) -> Role {
  claim is_supported(Finding { socket: seen.socket, role: result }, seen, rating)

  fits = seen.trials.map(trial => fit.judge_trial(trial, rating))
  if chip.is_main(seen.socket) { main_role(fits) } else { circuit_role(fits) }
}

// A circuit's clamp has to see the heater on that circuit alone.
fn circuit_role(fits: [Fit]) -> Role {
  circuit = fits.find_where(each => each is not :quiet) else return :unassigned(:no_response)
  if fits[circuit + 1..].any(each => each is not :quiet) { return :unassigned(:several_circuits) }
  role_from(fits[circuit], _ => :circuit(circuit))
}

// A main clamp sees the heater on every circuit of its phase, along with all that switches on and
// off there. So it's enough if most of those fit clearly, as long as the clear ones agree.
fn main_role(fits: [Fit]) -> Role {
  clear = fits.filter(each => each is :clear(_))
  doubtful = fits.filter(each => each is :unclear(_, _) | :wrong_size(_) | :unsteady)
  if clear.any(each => each != clear[0]) { return :unassigned(:inconsistent) }
  verdict = if clear.size > doubtful.size { clear[0] } else { doubtful.first() else :quiet }
  role_from(verdict, phase => :main(phase))
}

fn role_from(verdict: Fit, wire_on: fn(Phase) -> Wire) -> Role {
  match verdict {
    :clear(found) => :assigned(wire_on(found.phase), found)
    :quiet => :unassigned(:no_response)
    :unclear(best, runner_up) => :unassigned(:unclear(best, runner_up))
    :wrong_size(percent) => :unassigned(:wrong_size(percent))
    :unsteady => :unassigned(:unsteady)
  }
}
