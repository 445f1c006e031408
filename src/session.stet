// The steps of a run: sets up the clamps, meters the house, and prints the tables.
import io
import ./bill { Bill }
import ./driver
import ./groups
import ./heater
import ./ledger { Schedule }
import ./report
import ./setup
import ./tariff { Tariff, TimeOfDay }
import ./totals

// All that the meter is told, which is nothing about the house but what the family would know.
pub data Request {
  names: List<Text>,  // The circuits'.
  rating: heater.Watts,
  length: Duration,
  prices: Tariff?,
  start: TimeOfDay,
  words: List<Text>,  // Each names a group.
}

// The length is more cycles than the chip can count.
pub data TooLong {}

pub fn run_meter(request: Request) {
  // No table is printed in which two groups would add up the same circuit.
  claim before groups.rows_for(figures, its_names, its_words) {
    groups.are_apart(figures, its_names, its_words)
      and (its_names, its_words) == (request.names, request.words)
  }

  // A group is only ever refused before any output.
  claim before groups.check_words(_, _) { io.write_stdout never called }
  claim before groups.check_apart(_, _, _) { io.write_stdout never called }

  // No clamp is used until the table that has its warnings has been printed.
  claim before totals.meter(survey, _, _, _, _) {
    any report.clamps(findings, _) returned text {
      findings == survey.findings and io.write_stdout(text.bytes) returned _
    }
  }

  // No totals are shown if every cycle was missing.
  claim before report.energy(_, tally, _, _) { tally.measured > 0 or tally.missing == 0 }

  (names, words) = (request.names, request.words)
  groups.check_words(words, names)
  period = driver.read_period()
  cycles = totals.cycles_in(request.length, period) else fail TooLong {}

  survey = setup.survey(names.size, request.rating)
  groups.check_apart(words, names, survey.findings)
  io.write_stdout(report.clamps(survey.findings, names))

  schedule = Schedule { tariff: request.prices else tariff.free, start: request.start }
  metered = totals.meter(survey, names.size, cycles, period, schedule)
  prove groups.are_apart(metered.whole().circuits, names, words)
  io.write_stdout("\n{report.energy(metered.whole(), metered.tally, names, words)}")

  if request.prices is some(prices) {
    owed = Bill(metered.running, prices, request.length)
    io.write_stdout("\n{report.costs(owed, metered.tally, names, words)}")
  }
}
