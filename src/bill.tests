// Its rows are priced at 0.25, 0.125 and 0.1.
fn prices(standing_charge: Str = "0") -> Tariff {
  rates = `[{"from": "07:00", "price": 0.125}, {"from": "00:00", "price": 0.25}]`
  tariff.parse(
    "\{\"rates\": {rates}, \"export_price\": 0.1, \"standing_charge\": {standing_charge}}"
  )
}

// One circuit uses all that the main clamp sees.
fn bill_for(running: [Int]) -> Bill {
  Bill(running.map(energy => Totals([energy], [energy])), prices(), 1h)
}

test "a row's energy is the difference from the row before, and has that row's price" {
  running: List<Totals> = [
    Totals([1000, 3000], [2000, none, 0]),
    Totals([5000, 7000], [6000, none, -800]),
    Totals([6000, 1000], [7000, none, -6800]),
  ]

  (night, day) = (prices().rates[0], prices().rates[1])
  expect Bill(running, prices("2.4"), 2h) == Bill {
    rows: [
      PricedRow { kind: :rate(night), watt_hours: 4000, cents: 100 },
      PricedRow { kind: :rate(day), watt_hours: 8000, cents: 100 },
      PricedRow { kind: :exports, watt_hours: -5000, cents: -50 },
    ],
    standing_charge: 20,
    watt_hours: 7000,
    total: 170,
    circuits: [110, none, -70],
    remainder: 110,
  }
}

test "half a cent goes to the even one, bought or sold" {
  sign = each(1, -1)
  (energy, cents) = each((49, 0), (50, 0), (51, 1), (149, 1), (150, 2), (250, 2), (251, 3))
  bill = bill_for([0, 0, sign * energy])
  expect bill.rows[2].cents == sign * cents and bill.circuits == [sign * cents]
}

test "a circuit's cost is rounded once, and the remainder takes up the difference" {
  // Each row costs 0.4 of a cent.
  bill = bill_for([16, 48, 88])
  expect bill.total == 0 and bill.circuits == [1] and bill.remainder == -1
}

test "the standing charge is in proportion to the exact time" {
  (per_day, length, cents) = each(
    ("0.6", 1h, 2),
    ("0.6", 1h + 1us, 3),
    ("0.6", 3h, 8),
    ("0.6", 168h, 420),
    ("1000", 433ms, 1),
  )

  expect Bill(List.filled(3, Totals([], [])), prices(per_day), length).total == cents
}

test "the longest capture at full scale and the highest price doesn't overflow" {
  dearest = tariff.parse(`{"rates": [{"from": "00:00", "price": 1000}], "standing_charge": 1000}`)
  most = 4_003_199_669
  totals = Totals([most, most, most], List.filled(18, some(-most)))
  bill = Bill([totals, totals], dearest, 24h * 1242)
  expect bill.total == 300 * most + 124_200_000 and bill.remainder == 2100 * most
}
