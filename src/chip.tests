fn packet_of(scan: Scan) -> List<u8> {
  var packet = List.filled(packet_size, u8(0))
  encode(scan, edit packet)
  packet
}

test "the packet's layout, worked by hand" {
  var scan = Scan { cycle: 0x0403_0201, index: 31, status: clipped_flag }
  scan.samples[0] = -2
  scan.samples[23] = 0x1234
  packet = packet_of(scan)
  expect packet.size == 60
  expect packet[..10] == [1, 2, 3, 4, 31, 0, 2, 0, 0xfe, 0xff]
  expect packet[54..56] == [0x34, 0x12]
}

test "decoding undoes encoding" (scan: Scan) { expect decode(packet_of(scan)) == scan }

test "a packet with any one bit flipped is refused" (scan: Scan) {
  for bit in 0..8 * packet_size {
    var packet = packet_of(scan)
    packet[bit / 8] ^= u8(1) << (bit % 8)
    expect decode(packet) is none
  }
}

test "a short packet is refused, and so is a bus that's stuck low or high" {
  expect decode(packet_of(Scan {})[..each(0..packet_size)]) is none
  expect decode(List.filled(packet_size, each(u8(0), u8(0xff)))) is none
}

expect [3, 5, 6, 23].map(socket => socket_label(socket)) == ["M1", "M3", "C1", "C18"]
