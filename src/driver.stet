// Drives the chip, and turns its stream of packets into whole cycles.
must only panic explicitly

import ./chip { Chip, Period, Scan, packet_size, scans_per_cycle }

pub type Cycle = [Scan; scans_per_cycle]

// What became of the cycles in a capture.
pub data Tally {
  measured: Int,
  missing: Int,
  has_clipped: Bool = false,  // Some of the missing ones had a signal that was out of range.
}

// The chip hasn't locked on to a supply.
pub data NoSupply {}

pub fn read_period() -> Period {
  Period.of(Chip.read_register(chip.period_register)) else fail NoSupply {}
}

// Samples the next `count` cycles, and calls `visit` with each one that arrives whole.
pub fn capture(count: u32, visit: fn(Cycle)) -> Tally {
  // Only whole cycles are passed on, and all the others are counted as missing.
  claim before deliver(cycle, _) { is_unbroken(cycle, scans_per_cycle) }
  claim result.measured == deliver.calls.size
  claim result.missing >= 0 and result.measured + result.missing == count

  Chip.write_register(chip.capture_register, count)
  var buffer = [u8(0); scans_per_cycle * packet_size], assembler = Assembler {}
  var measured = 0, has_clipped = false
  loop {
    invariant measured <= assembler.next_cycle <= count

    size = Chip.read_queue(edit buffer)

    // A cycle can vanish without a trace, so the missing ones are found by subtraction.
    if size == 0 {
      return Tally { measured, missing: count - measured, has_clipped }
    }

    for at in 0..size / packet_size {
      scan = chip.decode(buffer[at * packet_size..(at + 1) * packet_size]) else continue
      if scan.cycle >= count { continue }
      if scan.status & chip.clipped_flag != 0 { has_clipped = true }
      if assembler.accept(scan) {
        measured += 1
        deliver(assembler.scans, visit)
      }
    }
  }
}

// Gives the calls of `visit` a name that the claims on `capture` can use.
fn deliver(cycle: Cycle, visit: fn(Cycle)) { visit(cycle) }

// Whether the first `size` scans are the start of one cycle, in order, with no sample lost.
pub spec fn is_unbroken(scans: Cycle, size: Int) -> Bool {
  every i in 0..scans_per_cycle {
    if i < size {
      scans[i].cycle == scans[0].cycle and scans[i].index == i and scans[i].status == 0
    }
  }
}

// Collects the scans of the cycle that's under way.
type Assembler {
  scans: Cycle = [Scan {}; scans_per_cycle],
  filled: Int = 0,
  next_cycle: Int = 0,  // Earlier cycles are over, so one that's sent again isn't counted twice.
} where 0 <= filled < scans_per_cycle
  claim is_unbroken(@scans, @filled)

// Returns true if the scan completes a cycle.
inline fn Assembler.accept(edit self, scan: Scan) -> Bool {
  claim if result {
    is_unbroken(@scans, scans_per_cycle) and scan.cycle >= old @next_cycle
  }

  claim @next_cycle == if result { scan.cycle + 1 } else { old @next_cycle }

  if scan.status != 0 or scan.cycle < @next_cycle { return false }
  if scan.index == 0 {
    @filled = 0
  } else if scan.index != @filled or scan.cycle != @scans[0].cycle {
    return false
  }

  @scans[@filled] = scan
  if @filled + 1 < scans_per_cycle {
    @filled += 1
    return false
  }

  @filled = 0
  @next_cycle = Int(scan.cycle) + 1
  true
}
