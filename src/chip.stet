// The meter chip's data sheet: its channels, its registers and the packets that it sends.
//
// The chip has one converter, and reads its channels through it one after another, evenly spaced.
// One pass over them is a scan. It locks on to the supply, so every cycle has the same number of
// scans. Each scan goes into a queue as a packet, whose numbers are little-endian:
//
//   4 bytes   the cycle, counted from the start of the capture
//   2 bytes   the scan's index in that cycle
//   2 bytes   status flags
//   48 bytes  a signed sample for each channel
//   4 bytes   the CRC-32C of all the above
must not panic

import crc

pub port Chip {
  read_register(address: u8) -> u32
  write_register(address: u8, value: u32)

  // Moves as many whole packets as are ready, and fit, from the queue to the buffer. Returns their
  // size in bytes, which is 0 only when the capture is over.
  read_queue(edit buffer: [u8]) -> Size
    guarded claim result <= buffer.size
}

// Reads as the length of a cycle in nanoseconds.
pub const period_register: u8 = 0x01

// Writing n empties the queue, and captures the next n cycles.
pub const capture_register: u8 = 0x02

// The converter skipped a channel in this scan, whose sample is meaningless.
pub const skipped_flag: u16 = 1 << 0

// A signal in this scan was beyond the converter's range.
pub const clipped_flag: u16 = 1 << 1

pub const counts_per_volt = 80
pub const counts_per_amp = 100
pub const scans_per_cycle = 32

// The channels are the phases' voltages, then the main clamps' sockets, and then the circuit
// clamps'.
pub const phase_count = 3
pub const first_socket = phase_count
pub const first_circuit_socket = first_socket + phase_count
pub const channel_count = 24

const header_size = 8
const checksum_at = header_size + 2 * channel_count
pub const packet_size = checksum_at + 4

// In nanoseconds. The chip locks on to a supply of 40 to 80 Hz.
pub type Period = Int where 12_500_000 <= it <= 25_000_000

pub table Phase | label: Str {
  l1            | "L1"
  l2            | "L2"
  l3            | "L3"
}

pub type Channel = Int where 0 <= it < channel_count

// The channel of a socket that a clamp plugs into.
pub type Socket = Int where first_socket <= it < channel_count

pub fn is_main(socket: Socket) -> Bool { socket < first_circuit_socket }

// What's printed beside the socket: M1 to M3, or C1 to C18.
pub fn socket_label(socket: Socket) -> Text {
  if is_main(socket) {
    "M{socket - first_socket + 1}"
  } else {
    "C{socket - first_circuit_socket + 1}"
  }
}

pub data Scan {
  cycle: u32 = 0,
  index: u16 = 0,
  status: u16 = 0,
  samples: [i16; channel_count] = [0; channel_count],
}

pub inline fn encode(scan: Scan, edit packet: [u8]) {
  require packet.size == packet_size

  packet.store_le32(0, scan.cycle)
  packet.store_le16(4, scan.index)
  packet.store_le16(6, scan.status)
  for channel in 0..channel_count {
    packet.store_le16(header_size + 2 * channel, u16.wrap(scan.samples[channel]))
  }

  packet.store_le32(checksum_at, crc.crc32c(0, packet[..checksum_at]))
}

// Returns none if the packet was damaged on its way.
pub inline fn decode(packet: [u8]) -> Scan? {
  if packet.size != packet_size { return none }
  if packet.load_le32(checksum_at) != crc.crc32c(0, packet[..checksum_at]) { return none }

  var samples = [i16(0); channel_count]
  for channel in 0..channel_count {
    samples[channel] = i16.wrap(packet.load_le16(header_size + 2 * channel))
  }

  Scan {
    cycle: packet.load_le32(0),
    index: packet.load_le16(4),
    status: packet.load_le16(6),
    samples,
  }
}
