// Adds each cycle to one row of the bill. There's a row for each rate, and then one for exports.
must only panic explicitly

import ./chip { Period, channel_count }
import ./power { Powers, Sums }
import ./roles { Finding }
import ./tariff { Tariff, TimeOfDay }

const max_rows = tariff.max_rates + 1
const nanoseconds_per_minute = 60_000_000_000

pub type Row = Int where 0 <= it < max_rows

// The tariff, and the time of day at which the totals start.
pub data Schedule { tariff: Tariff, start: TimeOfDay }

// A cycle's number counts the missing ones before it too, so the clock runs through them.
pub fn Schedule.row_for(
  self,
  number: u32,
  powers: Powers,
  findings: [Finding],
  period: Period,
) -> Row {
  if is_exported(powers, findings) { return @tariff.rates.size }
  minutes = @start.minute + Int(number) * period / nanoseconds_per_minute
  @tariff.rate_at(TimeOfDay { minute: minutes % tariff.minutes_per_day })
}

// Whether the main clamps together show power leaving the house.
fn is_exported(powers: Powers, findings: [Finding]) -> Bool {
  var inward = i128(0)
  for finding in findings {
    :assigned(:main(_), found, _) = finding.role else continue
    shown = i128(powers[finding.socket])
    inward += if found.is_backward { -shown } else { shown }
  }

  inward < 0
}

pub data Ledger { rows: [Sums; max_rows] = [Sums {}; max_rows] }

// The running total of each channel, from the first row down to this one.
pub fn Ledger.down_to(self, last: Row) -> Sums {
  var running = Sums {}
  for row in @rows[..last + 1] {
    for channel in 0..channel_count {
      running.by_channel[channel] = running.by_channel[channel].checked_add(row.by_channel[channel])
        else panic("a capture has under 2^32 cycles, and each adds under 2^63")
    }
  }

  running
}
