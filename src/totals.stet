// Meters the house with the clamps that were assigned, and totals its energy by circuit.
must only panic explicitly

import ./chip { Period, Phase }
import ./driver { Tally }
import ./power { Pairing, Sums }
import ./roles { Finding, Wire }
import ./setup { Survey }

// In whole watt-hours, as they're printed. A circuit with no clamp assigned has none.
pub type Totals {
  pub readonly main: i128,
  pub readonly circuits: List<Int?>,
  pub readonly remainder: i128,
}
  claim @circuits.sum(energy => energy else 0) + @remainder == @main

// The remainder is worked out after rounding, so that the figures add up as they're printed.
pub fn Totals.new(mains: [Int], circuits: [Int?]) -> Totals {
  claim result.main == mains.sum() and result.circuits == circuits

  var main = i128(0), assigned = i128(0)
  for energy in mains { main += energy }
  for energy in circuits { assigned += (energy else 0) }
  Totals { main, circuits, remainder: main - assigned }
}

// Without this phase's main clamp, the main total would be short by an unknown amount.
pub data NoMainClamp { phase: Phase }

pub fn meter(survey: Survey, circuit_count: Size, cycles: u32, period: Period) -> (Totals, Tally) {
  for phase in survey.live_phases {
    if roles.clamp_on(survey.findings, :main(phase)) is none { fail NoMainClamp { phase } }
  }

  var pairing = Pairing(), sums = Sums {}
  for finding in survey.findings {
    if finding.role is :assigned(_, found) { pairing.pair(finding.socket, found.phase) }
  }

  tally = driver.capture(cycles, cycle => sums.add(cycle, pairing))

  mains = Phase.all.filter_map(phase => energy_in(:main(phase), survey.findings, sums, period))
  circuits = List.filled_by(
    circuit_count,
    index => energy_in(:circuit(index), survey.findings, sums, period),
  )
  (Totals(mains, circuits), tally)
}

fn energy_in(wire: Wire, findings: [Finding], sums: Sums, period: Period) -> Int? {
  (socket, found) = try roles.clamp_on(findings, wire)
  energy = watt_hours(sums.by_channel[socket], period)
  if found.is_backward { -energy } else { energy }
}

// The longest capture, at full scale, comes to about 2^32.
type WattHours = Int where -(1 << 40) <= it <= 1 << 40

const nanoseconds_per_hour = 3_600_000_000_000

fn watt_hours(sum: i128, period: Period) -> WattHours {
  divisor = i128(power.units_per_watt_cycle) * nanoseconds_per_hour
  energy = sum.mul_div(period, divisor, :half_even) else panic("the divisor is over the period")
  WattHours.of(energy) else panic("a capture has under 2^32 cycles of 16-bit samples")
}

// The nearest whole number of cycles, or none if the chip can't count that many.
pub fn cycles_in(length: Duration, period: Period) -> u32? {
  u32.of(try length.micros().mul_div(1000, period, :half_up))
}
