const two_rates = `{"rates": [{"from": "23:30", "price": 0.07}, {"from": "07:00", "price": 0.3}],`
  + `"export_price": 0.1, "standing_charge": 0.6}`

fn refusal(from: Str, to: Str) -> Text {
  _ = parse(two_rates.replace(from, to)) catch e { return e.message }
  "accepted"
}

fn with_rates_from(times: [TimeOfDay]) -> Text {
  rates = times.map(time => "\{\"from\": \"{time}\", \"price\": {time.minute / 2}}")
  "\{\"rates\": [{rates.join(", ")}]}"
}

test "a file is read, with its rates in clock order" {
  tariff = parse(two_rates)
  expect tariff.rates.map(rate => "{rate.from} {rate.price.value}")
    == ["07:00 0.30000", "23:30 0.07000"]
  expect tariff.export_price.value == 0.1 and tariff.standing_charge.value == 0.6
}

test "the export price and the standing charge default to 0" {
  tariff = parse(with_rates_from([midnight]))
  expect tariff.export_price.value == 0 and tariff.standing_charge.value == 0
}

test "an amount is taken exactly, however the number is written" {
  (written, units) = each(
    ("0", 0),
    ("0.00001", 1),
    ("1e-05", 1),
    ("0.290000", 29_000),
    ("999.99999", 99_999_999),
    ("1000", 100_000_000),
  )

  expect parse(two_rates.replace("0.6", written)).standing_charge.value.units == units
}

test "an amount that's out of range or too fine is refused" {
  (amount, field) =
    each(("0.07", "rates[0].price"), ("0.1", "export_price"), ("0.6", "standing_charge"))
  expect refusal(amount, each("-0.00001", "1000.00001", "0.300001", "1e-6", "1e99"))
    == "\"{field}\": must be from 0 to 1000, with at most five decimals"
}

test "an amount that isn't a number is refused" {
  expect refusal(each("0.07", "0.1", "0.6"), each(`"0.3"`, "null", "true", "[]")) != "accepted"
}

test "a time has four digits, from 00:00 to 23:59" {
  for minute in 0..minutes_per_day {
    expect TimeOfDay.read("{TimeOfDay { minute }}") == TimeOfDay { minute }
  }

  expect TimeOfDay.read("09:05") == TimeOfDay { minute: 545 }
  bad = each("7:00", "07:0", "0700", "24:00", "07:60", "+7:00", "07:-0", " 7:00", "07:00:00", "")
  expect refusal("07:00", bad) == `"rates[1].from": must be a time from 00:00 to 23:59`
}

test "a repeated time, and a field that's unknown, missing or repeated, are refused" {
  expect refusal("23:30", "07:00") == "two rates are from 07:00"
  expect refusal("export_price", "export")
    == "line 1: the name at column 79 isn't allowed here. Did you mean export_price?"
  expect refusal(`0.3}`, `0.3, "to": "09:00"}`).contains("isn't allowed here")
  expect refusal(`, "price": 0.3`, "") == `"rates[1].price": is needed`
  expect refusal("export_price", "standing_charge") == `"standing_charge": appears twice`
}

test "there are 1 to 12 rates" {
  size = each(0..=13)
  source = with_rates_from(List.filled_by(size, at => TimeOfDay { minute: 100 * at }))
  if 1 <= size <= 12 {
    expect parse(source).rates.size == size
  } else {
    expect parse(source) fails Invalid { .. }
  }
}

type Times = List<TimeOfDay> where 1 <= it.size <= max_rates

test "each rate lasts until the next by the clock, in whatever order they're listed" (
  times: Times,
) {
  if Set.of(times.map(time => time.minute)).size < times.size {
    expect parse(with_rates_from(times)) fails Invalid { .. }
    return
  }

  // It walks a whole day, from the start of the rate that's listed first.
  tariff = parse(with_rates_from(times))
  var latest = times[0]
  for passed in 0..minutes_per_day {
    now = TimeOfDay { minute: (times[0].minute + passed) % minutes_per_day }
    if times.has(now) { latest = now }
    rate = tariff.rates[tariff.rate_at(now)]
    expect rate.from == latest and rate.price.value.units == 100_000 * (latest.minute / 2)
  }
}
