// Adds each cycle to one row of the bill. There's a row for each rate, and then one for exports.
must only panic explicitly

import ./chip { Period, channel_count }
import ./power { Powers, Sums }
import ./roles { Finding }
import ./tariff { Tariff, TimeOfDay }

pub const max_rows = tariff.max_rates + 1
const nanoseconds_per_minute = 60_000_000_000

pub type Row = Int where 0 <= it < max_rows

// The tariff, and the time of day at which the totals start.
pub data Schedule { tariff: Tariff, start: TimeOfDay }

// A cycle's number counts the missing ones before it too, so the clock runs through them.
pub fn Schedule.row_for(
  self,
  number: u32,
  powers: Powers,
  findings: [Finding],
  period: Period,
) -> Row {
  // Every cycle belongs in just one row, which is one of the bill's.
  claim every row: Int {
    @belongs_in(row, number, powers, findings, period) == (row == result)
  }

  claim result <= @tariff.rates.size

  if is_exported(powers, findings) { return @tariff.rates.size }
  minutes = @start.minute + Int(number) * period / nanoseconds_per_minute
  @tariff.rate_at(TimeOfDay { minute: minutes % tariff.minutes_per_day })
}

// A cycle is exported, or else it belongs to the rate that's in force when it begins.
pub spec fn Schedule.belongs_in(
  self,
  row: Int,
  number: Int,
  powers: Powers,
  findings: [Finding],
  period: Int,
) -> Bool {
  if inward_power(powers, findings) < 0 { return row == @tariff.rates.size }
  begins = @start.minute * 60 * 1_000_000_000 + number * period
  @tariff.is_in_force(row, begins / (60 * 1_000_000_000) % (24 * 60))
}

spec fn inward_power(powers: Powers, findings: [Finding]) -> Int {
  findings.sum(finding => match finding.role {
    :assigned(:main(_), found, _) => if found.is_backward {
      -powers[finding.socket]
    } else {
      powers[finding.socket]
    }
    else => 0
  })
}

// Whether the main clamps together show power leaving the house.
fn is_exported(powers: Powers, findings: [Finding]) -> Bool {
  claim result == (inward_power(powers, findings) < 0)

  var inward = i128(0)
  for finding in findings {
    :assigned(:main(_), found, _) = finding.role else continue
    shown = i128(powers[finding.socket])
    inward += if found.is_backward { -shown } else { shown }
  }

  inward < 0
}

pub type Ledger { pub readonly rows: [Sums; max_rows] }

pub fn Ledger.new() -> Ledger {
  claim every row in 0..max_rows {
    every channel in 0..channel_count {
      result.rows[row].by_channel[channel] == 0 and result.sum_to(row, channel) == 0
    }
  }

  Ledger { rows: [Sums {}; max_rows] }
}

pub fn Ledger.add(edit self, row: Row, powers: Powers) {
  claim every other in 0..max_rows {
    every channel in 0..channel_count {
      @rows[other].by_channel[channel]
        == (old @rows)[other].by_channel[channel] + if other == row { powers[channel] } else { 0 }
    }
  }

  claim every last in row..max_rows {
    every channel in 0..channel_count {
      @sum_to(last, channel) == (old self).sum_to(last, channel) + powers[channel]
    }
  }

  @rows[row].add_powers(powers)
}

// The running total of each channel, from the first row down to this one.
pub fn Ledger.down_to(self, last: Row) -> Sums {
  claim every channel in 0..channel_count { result.by_channel[channel] == @sum_to(last, channel) }

  var running = Sums {}
  for row in @rows[..last + 1] {
    for channel in 0..channel_count {
      running.by_channel[channel] = running.by_channel[channel].checked_add(row.by_channel[channel])
        else panic("a capture has under 2^32 cycles, and each adds under 2^63")
    }
  }

  running
}

pub spec fn Ledger.sum_to(self, last: Row, channel: Int) -> Int {
  require 0 <= channel < channel_count

  @rows[..last + 1].sum(row => row.by_channel[channel])
}

// Whichever clamps are turned round or moved to other sockets, a cycle belongs in the same row.
pub proof fn refitting_keeps_the_row(
  schedule: Schedule,
  number: u32,
  period: Period,
  findings: List<Finding>,
  powers: Powers,
  refitted: List<Finding>,
  refitted_powers: Powers,
  was_turned: List<Bool>,
) {
  require refitted.size == findings.size and was_turned.size == findings.size
  require every i, finding in findings {
    shown = powers[finding.socket]
    roles.is_same_role(finding.role, refitted[i].role, was_turned[i])
      and refitted_powers[refitted[i].socket] == if was_turned[i] { -shown } else { shown }
  }

  claim schedule.row_for(number, refitted_powers, refitted, period)
    == schedule.row_for(number, powers, findings, period)

  prove inward_power(refitted_powers, refitted) == inward_power(powers, findings)
}
