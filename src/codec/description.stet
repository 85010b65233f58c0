// What differs from one device's loader to another's.

pub module

must not panic

// How to get the byte that follows the escape byte from the value that it stands for.
pub type EscapeBy = minus(u8) | xor(u8)

pub type Checksum = sum | xor | crc8

pub data Settings {
  marker: u8 = 0xff,
  end: u8 = 0xfe,
  escape: u8 = 0xfd,
  escape_by: EscapeBy = :minus(0x20),
  checksum: Checksum = :sum,
}

// Settings under which a table can be read in only one way.
pub type Loader = Settings where it.clash() is none

pub const standard_loader: Loader = Settings {}

pub type Role = marker | end | escape

pub type Clash = same_byte(Role, Role) | escapes_to_reserved(escaped: Role, follower: Role)

pub fn Settings.clash(self) -> Clash? {
  if @marker == @end { return :same_byte(:marker, :end) }
  if @marker == @escape { return :same_byte(:marker, :escape) }
  if @end == @escape { return :same_byte(:end, :escape) }
  if @role_of(@follower(@marker)) is some(role) { return :escapes_to_reserved(:marker, role) }
  if @role_of(@follower(@end)) is some(role) { return :escapes_to_reserved(:end, role) }
  if @role_of(@follower(@escape)) is some(role) { return :escapes_to_reserved(:escape, role) }
  none
}

fn Settings.role_of(self, byte: u8) -> Role? {
  if byte == @marker { return :marker }
  if byte == @end { return :end }
  if byte == @escape { return :escape }
  none
}

pub fn Settings.is_reserved(self, byte: u8) -> Bool {
  byte == @marker or byte == @end or byte == @escape
}

// Returns what follows the escape byte, to stand for `value`.
pub fn Settings.follower(self, value: u8) -> u8 {
  match @escape_by {
    :minus(offset) => value -% offset
    :xor(mask) => value ^ mask
  }
}

// Undoes `follower`.
pub fn Settings.escaped_value(self, follower: u8) -> u8 {
  match @escape_by {
    :minus(offset) => follower +% offset
    :xor(mask) => follower ^ mask
  }
}
