// Meters the house with the clamps that were assigned, and totals its energy by circuit.
must only panic explicitly

import ./chip { Period, Phase }
import ./driver { Tally }
import ./ledger { Ledger, Schedule, Second }
import ./power { Pairing, Sums }
import ./roles { Finding, Wire }
import ./setup { Survey }

// In whole watt-hours, as they're printed. A circuit with no clamp assigned has none.
pub type Totals {
  pub readonly main: i128,
  pub readonly circuits: List<Int?>,
  pub readonly remainder: i128,
}
  claim @circuits.sum(energy => energy else 0) + @remainder == @main

// The remainder is worked out after rounding, so that the figures add up as they're printed.
pub fn Totals.new(mains: [Int], circuits: [Int?]) -> Totals {
  claim result.main == mains.sum() and result.circuits == circuits

  var main = i128(0), assigned = i128(0)
  for energy in mains { main += energy }
  for energy in circuits { assigned += (energy else 0) }
  Totals { main, circuits, remainder: main - assigned }
}

// Without this phase's main clamp, the main total would be short by an unknown amount.
pub data NoMainClamp { phase: Phase }

// No clamp can tell these two phases apart, so a main clamp that wasn't matched isn't to blame.
pub data SplitPhase { first: Phase, second: Phase }

// Every cycle was missing, so totals of zero would say nothing of what the house used.
pub data NothingMeasured { tally: Tally }

// The totals from the bill's first row down to each of its rows.
pub data Metered { running: List<Totals>, tally: Tally } where running.size > 0

pub fn Metered.whole(self) -> read Totals { @running[@running.size - 1] }

pub fn meter(
  survey: Survey,
  circuit_count: Size,
  cycles: u32,
  period: Period,
  schedule: Schedule,
) -> Metered {
  // There are totals if every live phase has its main clamp, no two of those saw one heater and the
  // cycles weren't all missing, and only then.
  claim succeeds
    == (survey.overlap is none
      and (every phase in survey.live_phases { roles.has_clamp(survey.findings, :main(phase)) })
      and any accumulate(_, _, _, _, _) returned (_, tally) { cycles == 0 or tally.measured > 0 })
  claim if succeeds { result.tally.measured > 0 or result.tally.missing == 0 }

  // Each clamp is measured against its own phase.
  claim before accumulate(pairing, _, _, _, _) { pairs_as_found(pairing, survey.findings) }

  // Cycles are put in rows by this schedule and these clamps.
  claim before accumulate(_, _, its_schedule, findings, its_period) {
    (its_schedule, findings, its_period) == (schedule, survey.findings, period)
  }

  // The totals come from one capture, of the length that was asked for.
  claim accumulate.calls.size <= 1
  claim if succeeds {
    any accumulate(_, count, _, _, _) returned (kept, tally) {
      count == cycles
        and result.tally == tally
        and result.running.size == schedule.tariff.rates.size + 1
        and every row, totals in result.running {
          totals.circuits.size == circuit_count
            and is_totaled_from(totals, survey.findings, kept.running_total(row), period)
        }
    }
  }

  for phase in survey.live_phases {
    if roles.clamp_on(survey.findings, :main(phase)) is not none { continue }
    if survey.opposites is some((first, second)) { fail SplitPhase { first, second } }
    fail NoMainClamp { phase }
  }

  if survey.overlap is some(overlap) { fail overlap }

  (kept, tally) = accumulate(pairing_for(survey), cycles, schedule, survey.findings, period)
  if tally.measured == 0 and tally.missing > 0 { fail NothingMeasured { tally } }

  running = List.filled_by(
    schedule.tariff.row_count(),
    row => total_up(survey.findings, circuit_count, kept.running_total(row), period),
  )
  Metered { running, tally }
}

fn pairing_for(survey: Survey) -> Pairing {
  claim pairs_as_found(result, survey.findings)

  var pairing = Pairing()
  for finding in survey.findings {
    if finding.role is :assigned(_, found, _) { pairing.pair(finding.socket, found.phase) }
  }

  pairing
}

spec fn pairs_as_found(pairing: Pairing, findings: [Finding]) -> Bool {
  every finding in findings {
    if finding.role is :assigned(_, found, _) { pairing.pairs(finding.socket, found.phase) }
  }
}

fn accumulate(
  pairing: Pairing,
  cycles: u32,
  schedule: Schedule,
  findings: [Finding],
  period: Period,
) -> (Ledger, Tally) {
  // Only whole cycles are measured, and the rest are counted as missing.
  claim before power.cycle_sums(cycle, used) {
    driver.is_unbroken(cycle, chip.scans_per_cycle) and used == pairing
  }

  claim result.1.measured == power.cycle_sums.calls.size
  claim result.1.measured + result.1.missing == cycles

  // Between them, the rows hold those cycles and nothing else.
  claim result.0.is_settled()
  claim every channel in 0..chip.channel_count {
    result.0.grand_total(schedule, channel)
      == power.cycle_sums.calls.sum(call => if call.result is some(added) {
        added[channel]
      } else {
        0
      })
  }

  // Each of them is entered once, under the second in which it begins.
  claim result.1.measured == part_of_second.calls.size
  claim every part_of_second(cycle, _, _) returned part {
    part.number == ledger.second_of(cycle[0].cycle, period)
      and every channel in 0..chip.channel_count {
        part.powers[channel] == power.power_in(cycle, pairing, channel)
      }
  }

  // Each second holds just its own cycles, and is in the row that it belongs in.
  claim every second: u32 {
    every channel in 0..chip.channel_count {
      result.0.sum_of_second(second, channel)
        == part_of_second.calls.sum(call => if call.result is some(part) and part.number == second {
          part.powers[channel]
        } else {
          0
        })
    }
  }

  claim result.0.follows(schedule, findings)

  // However long it runs, it takes no more memory.
  claim never allocates

  var kept = Ledger()
  tally = driver.capture(cycles, cycle => {
    kept.add(part_of_second(cycle, pairing, period), schedule, findings)
  })

  kept.close_second(schedule, findings)  // A last part of a second counts as one.
  (kept, tally)
}

// One cycle, as a part of the second in which it begins. This is a function so that the claims on
// `accumulate` can refer to a cycle's powers and its second together, as the result of one call.
fn part_of_second(cycle: driver.Cycle, pairing: Pairing, period: Period) -> Second {
  powers = power.cycle_sums(cycle, pairing)
  Second { number: ledger.second_of(cycle[0].cycle, period), powers }
}

fn total_up(findings: [Finding], circuit_count: Size, sums: Sums, period: Period) -> Totals {
  proved require roles.has_no_wire_twice(findings)
  claim result.circuits.size == circuit_count and is_totaled_from(result, findings, sums, period)

  // Only a phase that isn't live can lack its main clamp.
  mains = Phase.all.map(phase => energy_in(:main(phase), findings, sums, period) else 0)
  circuits =
    List.filled_by(circuit_count, index => energy_in(:circuit(index), findings, sums, period))
  Totals(mains, circuits)
}

// A circuit's figure is its own clamp's energy, and it has none if it has no clamp. The main total
// is the sum of the main clamps' energies.
spec fn is_totaled_from(totals: Totals, findings: [Finding], sums: Sums, period: Period) -> Bool {
  totals.main == Phase.all.sum(phase => watt_hours_on(:main(phase), findings, sums, period))
    and every index, figure in totals.circuits {
      match figure {
        some(energy) => roles.has_clamp(findings, :circuit(index))
          and energy == watt_hours_on(:circuit(index), findings, sums, period)
        none => not roles.has_clamp(findings, :circuit(index))
      }
    }
}

// The energy of the clamps on a wire, when they're turned the right way. There's at most one.
spec fn watt_hours_on(wire: Wire, findings: [Finding], sums: Sums, period: Period) -> Int {
  findings.sum(finding => if roles.is_on(finding, wire) {
    nearest_watt_hours(forward_sum(finding, sums), period)
  } else {
    0
  })
}

// What a clamp's sum would be if it had gone on forward.
spec fn forward_sum(finding: Finding, sums: Sums) -> Int {
  sum = sums.by_channel[finding.socket]
  if finding.role is :assigned(_, found, _) and found.is_backward { -sum } else { sum }
}

fn energy_in(wire: Wire, findings: [Finding], sums: Sums, period: Period) -> Int? {
  proved require roles.has_no_wire_twice(findings)
  claim (result is not none) == roles.has_clamp(findings, wire)
  claim (result else 0) == watt_hours_on(wire, findings, sums, period)

  (socket, found) = try roles.clamp_on(findings, wire)
  energy = watt_hours(sums.by_channel[socket], period)
  if found.is_backward { -energy } else { energy }
}

// The longest capture, at full scale, comes to about 2^32.
type WattHours = Int where -(1 << 40) <= it <= 1 << 40

const nanoseconds_per_hour = 3_600_000_000_000

fn watt_hours(sum: i128, period: Period) -> WattHours {
  claim result == nearest_watt_hours(sum, period)

  // Rounding favors neither direction.
  claim -result == nearest_watt_hours(-sum, period)

  divisor = i128(power.units_per_watt_cycle) * nanoseconds_per_hour
  energy = sum.mul_div(period, divisor, :half_even) else panic("the divisor is over the period")
  WattHours.of(energy) else panic("a capture has under 2^32 cycles of 16-bit samples")
}

// A tie goes to the even one.
spec fn nearest_watt_hours(sum: Int, period: Int) -> Int {
  one = chip.counts_per_volt * chip.counts_per_amp * chip.scans_per_cycle * 3600 * 1_000_000_000
  below = (sum * period).floor_div(one)
  rest = sum * period - below * one
  if 2 * rest < one or (2 * rest == one and below % 2 == 0) { below } else { below + 1 }
}

// The nearest whole number of cycles, or none if the chip can't count that many.
pub fn cycles_in(length: Duration, period: Period) -> u32? {
  u32.of(try length.micros().mul_div(1000, period, :half_up))
}

// Whichever clamps are turned round or moved to other sockets, no figure changes by a watt-hour.
pub proof fn refitting_keeps_the_totals(
  findings: List<Finding>,
  sums: Sums,
  refitted: List<Finding>,
  refitted_sums: Sums,
  was_turned: List<Bool>,
  totals: Totals,
  refitted_totals: Totals,
  period: Period,
) {
  require roles.has_no_wire_twice(findings), roles.has_no_wire_twice(refitted)
  require refitted.size == findings.size and was_turned.size == findings.size
  require every i, finding in findings {
    sum = sums.by_channel[finding.socket]
    roles.is_same_role(finding.role, refitted[i].role, was_turned[i])
      and refitted_sums.by_channel[refitted[i].socket] == if was_turned[i] { -sum } else { sum }
  }

  require is_totaled_from(totals, findings, sums, period)
  require is_totaled_from(refitted_totals, refitted, refitted_sums, period)
  require refitted_totals.circuits.size == totals.circuits.size
  claim refitted_totals == totals

  prove every i, finding in findings {
    if finding.role is :assigned(_, _, _) {
      forward_sum(refitted[i], refitted_sums) == forward_sum(finding, sums)
    }
  }

  prove every wire: Wire {
    watt_hours_on(wire, refitted, refitted_sums, period)
      == watt_hours_on(wire, findings, sums, period)
  }
}
