// The checksums that a loader may use.

must not panic

import ./loader { Checksum }

const crc_polynomial: u8 = 0x07

pub spec fn checksum_of(bytes: [u8], kind: Checksum) -> u8 {
  match kind {
    :sum => u8((256 - bytes.sum() % 256) % 256)
    :xor => xor_of(bytes)
    :crc8 => crc8_of(bytes)
  }
}

pub spec fn xor_of(bytes: [u8]) -> u8 {
  last = bytes.last() else return 0
  xor_of(bytes[..bytes.size - 1]) ^ last
}

pub spec fn crc8_of(bytes: [u8]) -> u8 {
  last = bytes.last() else return 0
  crc8_step(crc8_of(bytes[..bytes.size - 1]), last)
}

pub fn checksum(bytes: [u8], kind: Checksum) -> u8 {
  claim result == checksum_of(bytes, kind)

  var so_far = u8(0)
  match kind {
    :sum => for byte in bytes { so_far = so_far -% byte }
    :xor => for byte in bytes { so_far ^= byte }
    :crc8 => for byte in bytes { so_far = crc8_step(so_far, byte) }
  }

  so_far
}

pub fn crc8_step(crc: u8, byte: u8) -> u8 {
  var remainder = crc ^ byte
  for _ in 0..8 {
    remainder = (remainder <<% 1) ^ (if remainder >= 0x80 { crc_polynomial } else { 0 })
  }

  remainder
}

// f4 is the published check value of CRC-8/SMBUS.
expect checksum("123456789", :crc8) == 0xf4
expect checksum("123456789", :xor) == 0x31
expect checksum("123456789", :sum) == 0x23
