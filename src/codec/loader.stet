// What differs from one device's loader to another's.

pub module

must not panic

// No loader takes more than these.
pub const max_delay_ms = 65_535
pub const max_payload_size = 255

pub type DelayMs = Int where 1 <= it <= max_delay_ms
pub type DelayUnit = Int where 1 <= it <= 1000

pub table DelayBytes | max_count: Int {
  one                | 255
  two_big            | 65_535
  two_little         | 65_535
}

// How to get the byte that follows the escape byte from the value that it stands for.
pub type EscapeBy = minus(u8) | xor(u8)

pub type Checksum = sum | xor | crc8

pub type SlotSize = Int where 2 <= it <= 16_777_216

// The file is exactly this size, and is filled with `pad` after the checksum.
pub data Slot { size: SlotSize, pad: u8 }

// A loader as it's described, before any check that its parts agree.
pub data Description {
  marker: u8 = 0xff,
  end: u8 = 0xfe,
  escape: u8 = 0xfd,
  escape_by: EscapeBy = :minus(0x20),
  delay_bytes: DelayBytes = :two_big,
  delay_unit: DelayUnit = 1,
  max_delay: DelayMs? = none,
  max_payload: u8 = max_payload_size,
  checksum: Checksum = :sum,
  slot: Slot? = none,
}

// A description under which a table reads in only one way, and every allowed delay can be stored.
pub type Loader = Description where it.clash() is none

pub const standard_loader: Loader = Description {}

pub type Role = marker | end | escape

pub type Clash =
  | same_byte(Role, Role)
  | escapes_to_reserved(escaped: Role, follower: Role)
  | max_delay_out_of_range

pub fn Description.clash(self) -> Clash? {
  if @marker == @end { return :same_byte(:marker, :end) }
  if @marker == @escape { return :same_byte(:marker, :escape) }
  if @end == @escape { return :same_byte(:end, :escape) }
  if @role_of(@follower(@marker)) is some(role) { return :escapes_to_reserved(:marker, role) }
  if @role_of(@follower(@end)) is some(role) { return :escapes_to_reserved(:end, role) }
  if @role_of(@follower(@escape)) is some(role) { return :escapes_to_reserved(:escape, role) }
  if not (@delay_unit <= @longest_delay() <= @longest_storable_delay()) {
    return :max_delay_out_of_range
  }

  none
}

fn Description.role_of(self, byte: u8) -> Role? {
  if byte == @marker { return :marker }
  if byte == @end { return :end }
  if byte == @escape { return :escape }
  none
}

pub fn Description.is_reserved(self, byte: u8) -> Bool {
  byte == @marker or byte == @end or byte == @escape
}

// Returns what follows the escape byte, to stand for `value`.
pub fn Description.follower(self, value: u8) -> u8 {
  match @escape_by {
    :minus(offset) => value -% offset
    :xor(mask) => value ^ mask
  }
}

// Undoes `follower`.
pub fn Description.escaped_value(self, follower: u8) -> u8 {
  match @escape_by {
    :minus(offset) => follower +% offset
    :xor(mask) => follower ^ mask
  }
}

pub fn Description.allows_delay(self, ms: DelayMs) -> Bool {
  ms <= @longest_delay() and ms % @delay_unit == 0
}

pub fn Description.longest_delay(self) -> Int { @max_delay else @longest_storable_delay() }

pub fn Description.longest_storable_delay(self) -> Int {
  min(@delay_bytes.max_count * @delay_unit, max_delay_ms)
}
