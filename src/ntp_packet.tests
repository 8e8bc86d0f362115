import codec

fn packet_beginning(flags: u8, size: Size = 48) -> List<u8> {
  var packet = List.filled_by(size, at => u8.wrap(at))
  packet[0] = flags
  packet
}

test "a request has mode 3, version 3 or 4, and any leap" {
  accepted = List.filled_by(256, n => u8(n)).filter(n => parse(packet_beginning(n)) is not none)
  expect accepted == [0x1B, 0x23, 0x5B, 0x63, 0x9B, 0xA3, 0xDB, 0xE3]
}

test "a request has at least 48 bytes, and any more are ignored" {
  expect parse([]) is none and parse(packet_beginning(0x23, size: 47)) is none
  expect parse(packet_beginning(0x23, size: each(48, 49, 1_024)))
    == Request { version: 4, poll: 2, transmit: 0x2829_2A2B_2C2D_2E2F }
}

test "a reply's fields are where RFC 5905 puts them" {
  reply = Reply {
    leap: 3,
    stratum: 16,
    dispersion: 5,
    reference_id: "HOLD",
    reference: 1,
    receive: 3,
    transmit: 4,
  }

  expect codec.hex(encode(reply, Request { version: 3, poll: 0xFA, transmit: 2 }))
    == "dc10faec0000000000000005484f4c44"
      + "0000000000000001000000000000000200000000000000030000000000000004"
}

test "a timestamp counts from 1900, and its fraction rounds up" {
  expect timestamp(0) == 0x83AA_7E80_0000_0000
  expect timestamp(1) == 0x83AA_7E80_0000_0005
  expect timestamp(second / 2) == 0x83AA_7E80_8000_0000
  expect timestamp(-1) == 0x83AA_7E7F_FFFF_FFFC
}

test "timestamps wrap in 2036" {
  wrap = 2_085_978_496 * second
  expect [-1, 0, 1].map(ns => timestamp(wrap + ns)) == [0xFFFF_FFFF_FFFF_FFFC, 0, 5]
}

test "a dispersion rounds up, and is all ones if it doesn't fit" {
  expect [0, 1, 15_258, 15_259, second, second + 1].map(ns => dispersion(ns))
    == [0, 1, 1, 2, 65_536, 65_537]
  expect dispersion(65_536 * second - 30_518) == 0xFFFF_FFFE
  expect dispersion(each(65_536 * second - 1, 65_536 * second, Int.max_value())) == 0xFFFF_FFFF
}
