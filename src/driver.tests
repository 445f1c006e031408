// Sends the given bytes, a few packets at a time.
type ScriptedChip { queue: List<u8> = [], burst: Size = 32, period: u32 = 20_000_000 }

ScriptedChip is Chip {
  fn read_register(self, _address: u8) -> u32 { @period }
  fn write_register(self, _address: u8, _value: u32) {}

  fn read_queue(edit self, edit buffer: [u8]) -> Size {
    size = min(min(@queue.size, buffer.size), @burst * packet_size)
    buffer[..size].copy_from(@queue[..size])
    @queue.remove_range(0, size)
    size
  }
}

fn packet_of(scan: Scan) -> List<u8> {
  var packet = List.filled(packet_size, u8(0))
  chip.encode(scan, edit packet)
  packet
}

// The packets from one position in a capture up to another, counted in scans.
fn packets(from: Int, to: Int) -> List<u8> {
  var queue = List<u8>()
  for at in from..to {
    queue.append(packet_of(Scan { cycle: u32(at / 32), index: u16(at % 32) }))
  }

  queue
}

// Returns the numbers of the cycles that were passed on, and the tally.
fn run(count: u32, queue: [u8], burst: Size = 32) -> (List<Int>, Tally) {
  var seen = List<Int>()
  tally = with Chip = ScriptedChip { queue, burst } {
    capture(count, cycle => seen.push(cycle[0].cycle))
  }

  (seen, tally)
}

type Mishap = dropped | garbled | skipped | clipped | repeated
type ScanIndex = Int where 0 <= it < scans_per_cycle
type Burst = Int where 1 <= it <= 40

test "exactly the cycles that lost a sample are missing" (
  mishaps: List<(ScanIndex, Mishap)?>,
  burst: Burst,
) {
  var queue = List<u8>(), whole = List<Int>()
  for cycle, mishap in mishaps {
    if mishap is none | some((_, :repeated)) { whole.push(cycle) }
    for index in 0..scans_per_cycle {
      scan = Scan { cycle: u32(cycle), index: u16(index) }
      var packet = packet_of(scan)
      if mishap is some((at, kind)) and at == index {
        match kind {
          :dropped => packet.clear()
          :garbled => packet[index] ^= 4
          :skipped => packet = packet_of(Scan { ..scan, status: chip.skipped_flag })
          :clipped => packet = packet_of(Scan { ..scan, status: chip.clipped_flag })
          :repeated => packet.append(packet_of(scan))
        }
      }

      queue.append(packet)
    }
  }

  has_clipped = mishaps.any(mishap => mishap is some((_, :clipped)))
  tally = Tally { measured: whole.size, missing: mishaps.size - whole.size, has_clipped }
  expect run(u32(mishaps.size), queue, burst) == (whole, tally)
}

test "a gap of exactly one cycle doesn't splice two halves together" {
  expect run(3, packets(0, 10) + packets(42, 96)) == ([2], Tally { measured: 1, missing: 2 })
}

test "cycles that vanish at the start or the end are missing" {
  expect run(5, packets(32, 64)) == ([1], Tally { measured: 1, missing: 4 })
  expect run(5, []) == ([], Tally { measured: 0, missing: 5 })
}

test "a cycle that's sent twice, or wasn't asked for, isn't measured" {
  expect run(2, packets(0, 32) + packets(0, 96)) == ([0, 1], Tally { measured: 2, missing: 0 })
}

test "a period that no supply has is refused" {
  with Chip = ScriptedChip {} { expect read_period() == 20_000_000 }
  with Chip = ScriptedChip { period: 0 } { expect read_period() fails NoSupply {} }
}
