// Works out what the energy cost, by the tariff's rows and by circuit.
must only panic explicitly

import ./tariff { Amount, RowKind, Tariff }
import ./totals { Totals }

pub data PricedRow { kind: RowKind, watt_hours: Int, cents: Int }

// In whole watt-hours and cents, as they're printed. A circuit with no clamp assigned has no cost.
pub type Bill {
  pub readonly rows: List<PricedRow>,
  pub readonly standing_charge: Int,
  pub readonly watt_hours: i128,
  pub readonly total: i128,
  pub readonly circuits: List<Int?>,
  pub readonly remainder: i128,
}
  claim @rows.sum(row => row.watt_hours) == @watt_hours
  claim @rows.sum(row => row.cents) + @standing_charge == @total
  claim @circuits.sum(cost => cost else 0) + @remainder + @standing_charge == @total

// `running` has the totals from the first row down to each row.
pub fn Bill.new(running: [Totals], prices: Tariff, length: Duration) -> Bill {
  proved require has_every_row(running, prices)
  claim result.watt_hours == running[running.size - 1].main
  claim result.rows.size == running.size and every at, row in result.rows {
    row.watt_hours == running[at].main - (if at == 0 { 0 } else { running[at - 1].main })
      and is_nearest(row.cents, 100 * row.watt_hours * price_for(at, prices), 1000 * 100_000)
  }

  claim every at, row in result.rows { is_kind_of(at, row.kind, prices) }
  claim is_nearest(
    result.standing_charge,
    100 * prices.standing_charge.value.units * length.micros(),
    100_000 * 24 * 3600 * 1_000_000,
  )

  claim result.circuits.size == running[0].circuits.size
    and every circuit, cost in result.circuits { is_cost_of(circuit, cost, running, prices) }

  var rows = List<PricedRow>(), watt_hours = i128(0), energy_cost = i128(0)
  for at, totals in running {
    invariant watt_hours == if at == 0 { 0 } else { running[at - 1].main }

    energy = difference(totals.main, watt_hours)
    cents = to_cents(i128(energy) * prices.price_in(at).value.units)
    rows.push(PricedRow { kind: prices.kind_of(at), watt_hours: energy, cents })
    watt_hours = totals.main
    energy_cost += cents
  }

  standing_charge = charge_for(length, prices.standing_charge)
  circuits = List.filled_by(running[0].circuits.size, at => circuit_cost(at, running, prices))
  var assigned = i128(0)
  for cost in circuits { assigned += (cost else 0) }
  Bill {
    rows,
    standing_charge,
    watt_hours,
    total: energy_cost + standing_charge,
    circuits,
    remainder: energy_cost - assigned,
  }
}

fn circuit_cost(circuit: Size, running: [Totals], prices: Tariff) -> Int? {
  proved require has_every_row(running, prices) and circuit < running[0].circuits.size
  claim is_cost_of(circuit, result, running, prices)

  var cost = i128(0), before = 0
  for at, totals in running {
    invariant cost == cost_before(at, circuit, running, prices)
    invariant before == energy_before(at, circuit, running)
    invariant every earlier in 0..at { running[earlier].circuits[circuit] is not none }
    invariant -at * (1 << 90) <= cost <= at * (1 << 90)

    energy = try totals.circuits[circuit]
    cost += i128(difference(energy, before)) * prices.price_in(at).value.units
    before = energy
  }

  to_cents(cost)
}

fn difference(running: i128, before: i128) -> Int {
  energy = running.checked_sub(before) else panic("totals are far below 2^126")
  Int.of(energy) else panic("totals are far below 2^62")
}

// An amount's units are thousandths of a cent.
const units_per_cent = 1000

// From watt-hours times the units of a price for a kilowatt-hour.
fn to_cents(cost: i128) -> Int {
  claim is_nearest(result, 100 * cost, 1000 * 100_000)

  cents = cost.mul_div(1, 1000 * units_per_cent, :half_even) else panic("dividing makes it smaller")
  Int.of(cents) else panic("a total is under 2^42 watt-hours, and each costs at most 100 cents")
}

fn charge_for(length: Duration, per_day: Amount) -> Int {
  per_day.value.units.mul_div(length.micros(), 24h.micros() * units_per_cent, :half_even)
    else panic("an amount is less than the divisor")
}

spec fn has_every_row(running: [Totals], prices: Tariff) -> Bool {
  running.size == prices.rates.size + 1
    and every totals in running { totals.circuits.size == running[0].circuits.size }
}

// A circuit's energy in each row times that row's price, summed and then rounded once.
spec fn is_cost_of(circuit: Int, cost: Int?, running: [Totals], prices: Tariff) -> Bool {
  require has_every_row(running, prices) and 0 <= circuit < running[0].circuits.size

  match cost {
    some(cents) => (every totals in running { totals.circuits[circuit] is not none })
      and is_nearest(
        cents,
        100 * cost_before(running.size, circuit, running, prices),
        1000 * 100_000,
      )
    none => any totals in running { totals.circuits[circuit] is none }
  }
}

spec fn cost_before(end: Int, circuit: Int, running: [Totals], prices: Tariff) -> Int {
  require has_every_row(running, prices) and 0 <= circuit < running[0].circuits.size
  require 0 <= end <= running.size

  if end == 0 { return 0 }
  energy = energy_before(end, circuit, running) - energy_before(end - 1, circuit, running)
  cost_before(end - 1, circuit, running, prices) + energy * price_for(end - 1, prices)
}

spec fn energy_before(end: Int, circuit: Int, running: [Totals]) -> Int {
  require 0 <= end <= running.size
  require end == 0 or 0 <= circuit < running[end - 1].circuits.size

  if end == 0 { 0 } else { running[end - 1].circuits[circuit] else 0 }
}

spec fn is_kind_of(row: Int, kind: RowKind, prices: Tariff) -> Bool {
  match kind {
    :rate(rate) => prices.rates.get(row) == rate
    :exports => row == prices.rates.size
  }
}

// In hundred-thousandths, for a kilowatt-hour.
spec fn price_for(row: Int, prices: Tariff) -> Int {
  (prices.rates.get(row)?.price else prices.export_price).value.units
}

// Whether this is the nearest whole number to the fraction. A tie goes to the even one.
spec fn is_nearest(whole: Int, numerator: Int, denominator: Int) -> Bool {
  error = 2 * (whole * denominator - numerator).abs()
  error < denominator or (error == denominator and whole % 2 == 0)
}

// However its energy is split between the rows, a circuit that generates nothing pays for just the
// energy that's printed for it, at between the lowest price and the highest, to half a cent.
pub proof fn a_circuit_pays_for_what_it_used(
  running: List<Totals>,
  prices: Tariff,
  circuit: Size,
  cents: Int,
  lowest: Int,
  highest: Int,
) {
  require has_every_row(running, prices) and circuit < running[0].circuits.size
  require is_cost_of(circuit, cents, running, prices)
  require every row in 0..running.size {
    energy_before(row, circuit, running) <= energy_before(row + 1, circuit, running)
      and lowest <= price_for(row, prices) <= highest
  }

  claim running[running.size - 1].circuits[circuit] is some(used)
    and used * lowest - 500_000 <= cents * 1_000_000 <= used * highest + 500_000

  prove every end in 0..running.size + 1 {
    so_far = energy_before(end, circuit, running)
    so_far * lowest <= cost_before(end, circuit, running, prices) <= so_far * highest
  }
}
