// Works out what the energy cost, by the tariff's rows and by circuit.
must only panic explicitly

import ./tariff { Amount, Tariff }
import ./totals { Totals }

// A rate, or the exports.
pub data Row { watt_hours: i128, cents: i128 }

// In whole watt-hours and cents, as they're printed. A circuit with no clamp assigned has no cost.
pub type Bill {
  pub readonly rows: List<Row>,
  pub readonly standing_charge: i128,
  pub readonly watt_hours: i128,
  pub readonly total: i128,
  pub readonly circuits: List<i128?>,
  pub readonly remainder: i128,
}

// `running` has the totals from the first row down to each row.
pub fn Bill.new(running: [Totals], prices: Tariff, length: Duration) -> Bill {
  require running.size == prices.rates.size + 1
  require every totals in running { totals.circuits.size == running[0].circuits.size }

  mains = differences(running.map(totals => totals.main))
  rows = List.filled_by(mains.size, row => Row {
    watt_hours: mains[row],
    cents: to_cents(mains[row] * prices.price_in(row).value.units),
  })

  standing_charge = charge_for(length, prices.standing_charge)
  circuits = List.filled_by(running[0].circuits.size, at => circuit_cost(at, running, prices))
  energy_cost = rows.sum(row => row.cents)
  Bill {
    rows,
    standing_charge,
    watt_hours: mains.sum(),
    total: energy_cost + standing_charge,
    circuits,
    remainder: energy_cost - circuits.sum(cost => cost else 0),
  }
}

// Each row's own energy, from the running totals.
fn differences(running: [i128]) -> List<i128> {
  List.filled_by(running.size, row => running[row] - if row == 0 { 0 } else { running[row - 1] })
}

fn circuit_cost(circuit: Size, running: [Totals], prices: Tariff) -> i128? {
  if running[0].circuits[circuit] is none { return none }
  energies = differences(running.map(totals => i128(totals.circuits[circuit] else 0)))
  var cost = i128(0)
  for row, energy in energies { cost += energy * prices.price_in(row).value.units }
  to_cents(cost)
}

// An amount's units are thousandths of a cent.
const units_per_cent = 1000

// From watt-hours times the units of a price for a kilowatt-hour.
fn to_cents(cost: i128) -> i128 {
  cost.mul_div(1, 1000 * units_per_cent, :half_even) else panic("dividing makes it smaller")
}

fn charge_for(length: Duration, per_day: Amount) -> i128 {
  i128(per_day.value.units).mul_div(length.micros(), 24h.micros() * units_per_cent, :half_even)
    else panic("the product of two Ints fits")
}
