// Adds each second to one row of the bill.
//
// A second's cycles are judged together, since the noise in just one can outweigh a small load.
must only panic explicitly

import ./chip { Channel, Period, channel_count }
import ./power { Powers, Sums }
import ./roles { Finding }
import ./tariff { RowIndex, Tariff, TimeOfDay, max_rows }

const nanoseconds_per_second = 1_000_000_000

// The tariff, and the time of day at which the totals start.
pub data Schedule { tariff: Tariff, start: TimeOfDay }

// A second of the meter's clock, and the sum of some or all of the measured cycles that began in
// it.
pub data Second { number: u32, powers: Powers = [0; channel_count] }

// A cycle's number counts the missing ones before it too, so the clock runs through them.
pub fn second_of(cycle: u32, period: Period) -> u32 {
  claim result * 1_000_000_000 <= cycle * period < (result + 1) * 1_000_000_000

  u32(Int(cycle) * period / nanoseconds_per_second)
}

pub fn Schedule.row_for(self, second: Second, findings: [Finding]) -> RowIndex {
  // Every second belongs in just one row, which is one of the bill's.
  claim every row: Int { @belongs_in(row, second, findings) == (row == result) }
  claim result <= @tariff.rates.size

  if is_exported(second.powers, findings) { return @tariff.exports_row() }
  minutes = @start.minute + Int(second.number) / 60
  @tariff.rate_at(TimeOfDay { minute: minutes % tariff.minutes_per_day })
}

// A second is exported, or else it belongs to the rate that's in force.
pub spec fn Schedule.belongs_in(self, row: Int, second: Second, findings: [Finding]) -> Bool {
  if inward_power(second.powers, findings) < 0 { return row == @tariff.rates.size }
  begins = @start.minute * 60 + second.number
  @tariff.is_in_force(row, begins / 60 % (24 * 60))
}

spec fn inward_power(powers: Powers, findings: [Finding]) -> Int {
  findings.sum(finding => match finding.role {
    :assigned(:main(_), found, _) => if found.is_backward {
      -powers[finding.socket]
    } else {
      powers[finding.socket]
    }
    else => 0
  })
}

// Whether the main clamps together show power leaving the house.
fn is_exported(powers: Powers, findings: [Finding]) -> Bool {
  claim result == (inward_power(powers, findings) < 0)

  var inward = i128(0)
  for finding in findings {
    :assigned(:main(_), found, _) = finding.role else continue
    shown = i128(powers[finding.socket])
    inward += if found.is_backward { -shown } else { shown }
  }

  inward < 0
}

// A second that's over, and the row that it went in.
pub data Closed { second: Second, row: RowIndex }

pub type Ledger {
  pub readonly rows: [Sums; max_rows],
  current: Second,
  closed: ProofOnly<List<Closed>>,
}
  // No second is closed twice, so its cycles are never split between rows.
  claim every i, later in @closed {
    later.second.number < @current.number
      and every j in 0..i { @closed[j].second.number < later.second.number }
  }

  // Each row holds just the seconds that went in it.
  claim every row in 0..max_rows {
    every channel in 0..channel_count {
      @rows[row].by_channel[channel]
        == @closed.sum(each => if each.row == row { each.second.powers[channel] } else { 0 })
    }
  }

pub fn Ledger.new() -> Ledger {
  claim every schedule: Schedule {
    every findings: List<Finding> { result.follows(schedule, findings) }
  }

  claim result.is_settled()
  claim every channel in 0..channel_count {
    (every last in 0..max_rows { result.sum_of_rows(last, channel) == 0 })
      and every number: u32 { result.sum_of_second(number, channel) == 0 }
  }

  Ledger { rows: [Sums {}; max_rows], current: Second { number: 0 }, closed: proof_only([]) }
}

// Adds a part of a second, such as one cycle, to the rest of that second.
pub fn Ledger.add(edit self, part: Second, schedule: Schedule, findings: [Finding]) {
  claim if (old self).follows(schedule, findings) { @follows(schedule, findings) }
  claim every channel in 0..channel_count {
    @grand_total(schedule, channel)
      == (old self).grand_total(schedule, channel) + part.powers[channel]
  }

  claim every number: u32 {
    every channel in 0..channel_count {
      added = if number == part.number { part.powers[channel] } else { 0 }
      @sum_of_second(number, channel) == (old self).sum_of_second(number, channel) + added
    }
  }

  if part.number < @current.number { panic("the driver passes cycles on in order") }
  if part.number > @current.number {
    @close_second(schedule, findings)
    @current.number = part.number
  }

  power.add_by_channel(edit @current.powers, part.powers, (a, b) => a.checked_add(b))
}

// Puts the second that's under way in its row.
pub fn Ledger.close_second(edit self, schedule: Schedule, findings: [Finding]) {
  claim @is_settled() and @current.number == old @current.number + 1
  claim if (old self).follows(schedule, findings) { @follows(schedule, findings) }
  claim every channel in 0..channel_count {
    @grand_total(schedule, channel) == (old self).grand_total(schedule, channel)
  }

  claim every number: u32 {
    every channel in 0..channel_count {
      @sum_of_second(number, channel) == (old self).sum_of_second(number, channel)
    }
  }

  row = schedule.row_for(@current, findings)
  @rows[row].add_powers(@current.powers)
  @closed = proof_only(@closed + [Closed { second: @current, row }])
  next = @current.number.checked_add(1) else panic("a capture has far fewer than 2^32 seconds")
  @current = Second { number: next }
}

// Each second went in the row that it belongs in.
pub spec fn Ledger.follows(self, schedule: Schedule, findings: [Finding]) -> Bool {
  every each in @closed { schedule.belongs_in(each.row, each.second, findings) }
}

// Nothing is waiting to go in a row.
pub spec fn Ledger.is_settled(self) -> Bool {
  every channel in 0..channel_count { @current.powers[channel] == 0 }
}

// What it has for one second, whether or not that's over.
pub spec fn Ledger.sum_of_second(self, number: Int, channel: Channel) -> Int {
  @closed.sum(each => if each.second.number == number { each.second.powers[channel] } else { 0 })
    + if @current.number == number { @current.powers[channel] } else { 0 }
}

// What it has in all of the bill's rows, and in the second that's under way.
pub spec fn Ledger.grand_total(self, schedule: Schedule, channel: Channel) -> Int {
  @sum_of_rows(schedule.tariff.rates.size, channel) + @current.powers[channel]
}

// The running total of each channel, from the first row down to this one.
pub fn Ledger.running_total(self, last: RowIndex) -> Sums {
  claim every channel in 0..channel_count {
    result.by_channel[channel] == @sum_of_rows(last, channel)
  }

  var running = Sums {}
  for row in @rows[..last + 1] {
    power.add_by_channel(edit running.by_channel, row.by_channel, (a, b) => a.checked_add(b))
  }

  running
}

// What it has in the rows from the first down to this one.
pub spec fn Ledger.sum_of_rows(self, last: RowIndex, channel: Int) -> Int {
  require 0 <= channel < channel_count

  @rows[..last + 1].sum(row => row.by_channel[channel])
}

// Whichever clamps are turned round or moved to other sockets, a second belongs in the same row.
pub proof fn refitting_keeps_the_row(
  schedule: Schedule,
  number: u32,
  findings: List<Finding>,
  powers: Powers,
  refitted: List<Finding>,
  refitted_powers: Powers,
  was_turned: List<Bool>,
) {
  require refitted.size == findings.size and was_turned.size == findings.size
  require every i, finding in findings {
    shown = powers[finding.socket]
    roles.is_same_role(finding.role, refitted[i].role, was_turned[i])
      and refitted_powers[refitted[i].socket] == if was_turned[i] { -shown } else { shown }
  }

  claim schedule.row_for(Second { number, powers: refitted_powers }, refitted)
    == schedule.row_for(Second { number, powers }, findings)

  // The main clamps add up to the same, once each is turned the right way.
  prove inward_power(refitted_powers, refitted) == inward_power(powers, findings)
}
