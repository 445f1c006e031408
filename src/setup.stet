// Takes the heater round the circuits, and measures how every clamp responds.
must only panic explicitly

import ./chip { Channel, Phase, Socket, channel_count, phase_count }
import ./driver
import ./fit { Milliwatts, Response, Trial }
import ./heater { Heater }
import ./noise { Variance }
import ./power { Pairing, Sums }
import ./roles { Evidence, Finding }

// A round measures this many cycles with the heater off, and then as many with it on. An appliance
// that starts or stops only spoils one round, so there are several short ones.
const window_cycles = 8
const round_count = 9

// A measurement is tried again if all of a window's cycles were missing, or if it was too noisy.
const max_tries = 20

// A voltage channel that reads less than this has no phase on it.
const min_live_volts = 40
const min_live_counts = min_live_volts * chip.counts_per_volt

// Two phases are opposites if they're within 5 degrees of it. That's to the nearest tenth, so that
// noise doesn't decide for a supply that's just 5 degrees out.
const opposite_tangent = 88_368  // Of 5.05 degrees, in millionths.

// The chip reads no voltage above this.
const max_volts = 290

const pairings = Phase.all.map(phase => Pairing.all_with(phase))

pub type Survey {
  pub readonly live_phases: List<Phase>,
  // The first two live phases that are opposite each other, as the legs of a split phase are.
  pub readonly opposites: (Phase, Phase)?,
  pub readonly findings: List<Finding>,
  pub readonly overlap: roles.Overlap?,
}
  // Each socket has just one finding, so no clamp has two wires. And no wire has two clamps.
  claim @findings.size == channel_count - chip.first_socket
  claim every i, finding in @findings { finding.socket == chip.first_socket + i }
  claim roles.has_no_wire_twice(@findings)

// Too few cycles arrived whole to take a measurement.
pub data TooLossy { has_clipped: Bool }

// Noise could have passed for the heater, or for a live phase.
pub data TooNoisy {}

pub fn survey(circuit_count: Size, rating: heater.Watts) -> Survey {
  // Every circuit is checked for an overlap, among the clamps as they were assigned.
  claim if succeeds {
    any roles.first_overlap(count, assigned, _, _) returned found {
      count == circuit_count and assigned == result.findings and found == result.overlap
    }
  }

  idle = with_retries(() => read_supply())
  live_phases = Phase.all.filter(phase => idle.is_live(phase))
  opposites = idle.first_opposites(live_phases)
  var evidence = List<Evidence>()
  for socket in chip.first_socket..channel_count { evidence.push(Evidence { socket, trials: [] }) }

  for circuit in 0..circuit_count {
    var rounds = List<Round>()
    for _ in 0..round_count { rounds.push(with_retries(() => run_round(circuit, rating))) }
    for edit seen in evidence {
      seen.trials.push(Trial {
        real: rounds.map(round => round.response(seen.socket, :real)),
        reactive: rounds.map(round => round.response(seen.socket, :reactive)),
      })
    }
  }

  findings = roles.assign(evidence, rating)
  overlap = roles.first_overlap(circuit_count, findings, evidence, rating)
  Survey { live_phases, opposites, findings, overlap }
}

fn with_retries<T>(measure: fn() -> T fails TooLossy | TooNoisy) -> T {
  for _ in 1..max_tries {
    return measure() catch _ { continue }
  }

  measure()
}

// The noise has to be at most half of the lowest live voltage.
fn read_supply() -> Window {
  idle = read_window()
  if 4 * idle.variance > min_live_counts * min_live_counts { fail TooNoisy {} }
  idle
}

type Round { off: Window, on: Window }

fn run_round(circuit: Size, rating: heater.Watts) -> Round {
  // The heater isn't left on, even if the measurement fails.
  claim after Heater.switch_on(_) returned _ { Heater.switch_off called }

  off = read_window()
  Heater.switch_on(circuit)
  on = read_window() catch e {
    Heater.switch_off()
    fail e
  }

  Heater.switch_off()
  round = Round { off, on }
  if round.is_too_noisy(rating) { fail TooNoisy {} }
  round
}

// With noise as large as the heater, some empty socket often fits in most of its rounds. At a third
// of the heater's power, that happens a few times in a million setups at worst.
fn Round.is_too_noisy(self, rating: heater.Watts) -> Bool {
  3 * (@off.power_variance() + @on.power_variance()).isqrt() > 1000 * rating
}

fn Round.response(self, socket: Socket, kind: PowerKind) -> Response {
  claim every phase in 0..phase_count {
    result[phase]
      == mean_milliwatts(@on, socket, kind, phase) - mean_milliwatts(@off, socket, kind, phase)
  }

  var response: Response = [0; phase_count]
  for phase in Phase.all {
    rise = @on.milliwatts(socket, kind, phase) - @off.milliwatts(socket, kind, phase)
    response[Int(phase)] = Milliwatts.of(rise) else panic("samples have only 16 bits")
  }

  response
}

type PowerKind = real | reactive

// Every clamp's sums of each kind against each phase, over the cycles that arrived whole, and the
// noise in the worst of them.
type Window { sums: [[Sums; phase_count]; 2], variance: Variance, cycles: Int }
  where 1 <= cycles <= window_cycles

fn read_window() -> Window {
  var real = [Sums {}; phase_count], reactive = [Sums {}; phase_count], variance: Variance = 0
  tally = driver.capture(window_cycles, cycle => {
    for phase in Phase.all {
      at = Int(phase)
      real[at].add(cycle, pairings[at])
      reactive[at].add(power.with_late_voltage(cycle, phase), pairings[at])
    }

    variance = max(variance, noise.variance_in(cycle))
  })

  if tally.measured == 0 { fail TooLossy { has_clipped: tally.has_clipped } }
  Window { sums: [real, reactive], variance, cycles: tally.measured }
}

fn Window.sum(self, channel: Channel, kind: PowerKind, phase: Phase) -> i128 {
  @sums[Int(kind)][Int(phase)].by_channel[channel]
}

fn Window.milliwatts(self, channel: Channel, kind: PowerKind, phase: Phase) -> Milliwatts {
  claim result == mean_milliwatts(self, channel, kind, Int(phase))

  sum = @sum(channel, kind, phase)
  units_per_milliwatt = power.units_per_watt_cycle / 1000 * @cycles
  Milliwatts.of(sum / units_per_milliwatt) else panic("samples have only 16 bits")
}

spec fn mean_milliwatts(window: Window, channel: Channel, kind: PowerKind, phase: Int) -> Int {
  require 0 <= phase < phase_count

  sum = window.sums[Int(kind)][phase].by_channel[channel]
  1000 * sum / (power.units_per_watt_cycle * window.cycles)
}

// The mean square of the noise in a clamp's milliwatts, at the highest voltage.
fn Window.power_variance(self) -> Int {
  milliwatts_per_count = 1000 * max_volts / chip.counts_per_amp
  @variance * milliwatts_per_count * milliwatts_per_count / (chip.scans_per_cycle * @cycles)
}

fn Window.is_live(self, phase: Phase) -> Bool {
  squares = @sum(Int(phase), :real, phase)
  squares >= min_live_counts * min_live_counts * chip.scans_per_cycle * @cycles
}

fn Window.first_opposites(self, phases: [Phase]) -> (Phase, Phase)? {
  for at, first in phases {
    for second in phases[at + 1..] {
      if @are_opposite(first, second) { return (first, second) }
    }
  }

  none
}

// The later phase's voltage is measured as if it were a clamp's current.
fn Window.are_opposite(self, first: Phase, later: Phase) -> Bool {
  real = @milliwatts(Int(later), :real, first)
  reactive = @milliwatts(Int(later), :reactive, first)
  1_000_000 * reactive.abs() < -real * opposite_tangent
}

// Rounding to milliwatts favors neither direction.
pub proof fn turning_negates_the_response(
  round: Round,
  turned: Round,
  socket: Socket,
  kind: PowerKind,
) {
  require is_turned(round.off, turned.off, socket, kind),
    is_turned(round.on, turned.on, socket, kind)
  claim if round.response(socket, kind) returns was and turned.response(socket, kind) returns now {
    fit.is_negated(was, now)
  }

  // Both means are negated.
  turning_negates_the_mean(round.off, turned.off, socket, kind)
  turning_negates_the_mean(round.on, turned.on, socket, kind)  // The response is on less off.
}

proof fn turning_negates_the_mean(window: Window, turned: Window, socket: Socket, kind: PowerKind) {
  require is_turned(window, turned, socket, kind)
  claim every phase in 0..phase_count {
    mean_milliwatts(turned, socket, kind, phase) == -mean_milliwatts(window, socket, kind, phase)
  }
}

spec fn is_turned(window: Window, turned: Window, socket: Socket, kind: PowerKind) -> Bool {
  turned.cycles == window.cycles and every phase in 0..phase_count {
    turned.sums[Int(kind)][phase].by_channel[socket]
      == -window.sums[Int(kind)][phase].by_channel[socket]
  }
}
