// The file that says what energy costs at each time of day.
must only panic explicitly

import json { Json }

pub const max_rates = 12
pub const minutes_per_day = 24 * 60

// In minutes from midnight.
pub data TimeOfDay { minute: Int } where 0 <= minute < minutes_per_day

pub const midnight = TimeOfDay { minute: 0 }

pub TimeOfDay is Shown, FromText {
  misfit = "must be a time from 00:00 to 23:59"

  fn text(self) -> Text { "{(@minute / 60).zero_pad(2)}:{(@minute % 60).zero_pad(2)}" }

  fn read(text: Str) -> TimeOfDay? {
    (hours, some(minutes)) = text.cut(':') else return none
    if hours.size != 2 or minutes.size != 2 { return none }
    (hour, minute) = (try hours.parse_digits(10), try minutes.parse_digits(10))
    if hour >= 24 or minute >= 60 { return none }
    TimeOfDay { minute: 60 * Int(hour) + Int(minute) }
  }
}

type Exact = Decimal(5) where 0 <= it <= 1000

// A price for a kilowatt-hour, or a charge for a day.
pub data Amount { value: Exact = 0 }

// A bare Decimal would also be read from a string.
pub Amount is StandIn {
  rejection = "must be from 0 to 1000, with at most five decimals"

  fn stand_in(self) -> json.Number {
    json.Number.of("{@value}") else panic("a Decimal prints as a number")
  }

  fn from_stand_in(take number: json.Number) -> Amount? {
    Amount { value: try json.try_decode<Exact>(number.source) }
  }
}

// It lasts until the next one by the clock.
pub data Rate { from: TimeOfDay, price: Amount }

type Rates = List<Rate> where 1 <= it.size <= max_rates

data File { rates: Rates, export_price: Amount = Amount {}, standing_charge: Amount = Amount {} }

File is Json

pub type Tariff {
  pub readonly rates: Rates,
  pub readonly export_price: Amount,
  pub readonly standing_charge: Amount,
}
  // The rates are in clock order, and no two start together.
  claim every i, later in @rates {
    every j in 0..i { @rates[j].from.minute < later.from.minute }
  }

// What's metered against if there's no file.
pub const free = Tariff {
  rates: [Rate { from: midnight, price: Amount {} }],
  export_price: Amount {},
  standing_charge: Amount {},
}

pub data Invalid { message: Text }

pub fn parse(source: [u8]) -> Tariff {
  file = json.decode_strict<File>(source) catch e { fail Invalid { message: "{e}" } }
  rates = file.rates.sorted_by(rate => rate.from.minute)
  for at in 1..rates.size {
    from = rates[at].from
    if from == rates[at - 1].from { fail Invalid { message: "two rates are from {from}" } }
  }

  Tariff { rates, export_price: file.export_price, standing_charge: file.standing_charge }
}

// The position of the rate that's in force. Before the day's first, the day before's last still is.
pub fn Tariff.rate_at(self, time: TimeOfDay) -> Size {
  claim every at: Int { @is_in_force(at, time.minute) == (at == result) }

  @rates.find_last_where(rate => rate.from.minute <= time.minute) else (@rates.size - 1)
}

// Going back by the clock from this minute of the day, no other rate's start is met sooner.
pub spec fn Tariff.is_in_force(self, at: Int, minute: Int) -> Bool {
  0 <= at < @rates.size and every rate in @rates {
    minutes_since(@rates[at], minute) <= minutes_since(rate, minute)
  }
}

spec fn minutes_since(rate: Rate, minute: Int) -> Int {
  minute - rate.from.minute + if minute < rate.from.minute { 24 * 60 } else { 0 }
}

// The bill has a row for each rate, at that rate's position, and then one for exports. The code
// learns that from here alone. The claims spell it out for themselves, so that they check it.
pub const max_rows = max_rates + 1

pub type RowIndex = Int where 0 <= it < max_rows
pub type RowKind = rate(Rate) | exports

pub fn Tariff.exports_row(self) -> RowIndex { @rates.size }

pub fn Tariff.row_count(self) -> Size { @exports_row() + 1 }

pub fn Tariff.kind_of(self, row: Size) -> RowKind {
  require row < @row_count()

  if row == @exports_row() { :exports } else { :rate(@rates[row]) }
}

pub fn Tariff.price_in(self, row: Size) -> Amount {
  require row < @row_count()

  match @kind_of(row) {
    :rate(rate) => rate.price
    :exports => @export_price
  }
}
