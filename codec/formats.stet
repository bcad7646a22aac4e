// The formats that a file can be in, and what each allows. FORMAT.md describes them.

// A format that has trims is always stereo, and stores them in place of the number of channels. A
// named file has no frames of its own. It holds a name, and then the whole of another file.
//
// The checksum doesn't cover the magic. So each format stores it under its own mask, and a file
// whose magic has changed to another one is still refused.
pub table Format | magic: Str | mask: u32   | has_boosts: Bool | has_pans: Bool | has_trims: Bool {
  first          | "AMB1"     | 0           | false            | false          | false
  second         | "AMB2"     | 0xffff_ffff | true             | false          | false
  third          | "AMB3"     | 0x3333_3333 | true             | true           | true
  named          | "AMBN"     | 0x5555_5555 | false            | false          | false
}

// Which of the things that only some formats have are in a loop, or in one frame.
pub data Needs { boosts: Bool = false, pans: Bool = false, trims: Bool = false }

pub inline fn Format.allows(self, needs: Needs) -> Bool {
  (@has_boosts or not needs.boosts)
    and (@has_pans or not needs.pans)
    and (@has_trims or not needs.trims)
}

// A file is written in the earliest format that can hold it, so that older games can open it.
pub fn earliest_for(needs: Needs) -> Format {
  claim result.allows(needs) and result != :named

  Format.all.first_where(format => format.allows(needs)) else panic("some format allows it all")
}

// No file is shorter than a header, since even a named one has a header inside it.
pub const header_size = 27

const version_at = 3

// This is only a guess until the seal has been checked.
pub fn format_of(bytes: [u8]) -> Format {
  match bytes.get(version_at) {
    some('2') => :second
    some('3') => :third
    some('N') => :named
    else => :first
  }
}
