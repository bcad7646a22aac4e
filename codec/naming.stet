// A named file holds a name, and then the whole of an unnamed file. That keeps its own checksum,
// which seeds its noise, so a name can't change the sound.

import ./damage { Damaged }
import ./formats { format_of }
import ./seals { check_seal, is_sealed, seal }

// A named file has these after its seal.
const name_size_at = 16
const name_at = 17

const max_name_size = 255

// The size is in bytes of UTF-8.
pub data NameTooLong { size: Int }

NameTooLong is Shown {
  fn text(self) -> Text {
    "the name has {@size} bytes, and the most is {max_name_size}"
  }
}

pub spec fn is_named(bytes: [u8]) -> Bool { format_of(bytes) == :named }

pub spec fn name_of(bytes: [u8]) -> [u8] {
  if is_named(bytes) { bytes[name_at..name_at + Int(bytes[name_size_at])] } else { [] }
}

// Whether a file is sealed, and any name that it has is text that's followed by an unnamed file.
pub spec fn is_whole(bytes: [u8]) -> Bool {
  is_sealed(bytes)
    and if is_named(bytes) {
      0 < bytes[name_size_at] <= bytes.size - name_at
        and is_utf8(name_of(bytes))
        and is_sealed(without_name(bytes))
        and not is_named(without_name(bytes))
    }
}

pub spec fn without_name(bytes: [u8]) -> [u8] {
  if is_named(bytes) { bytes[name_at + Int(bytes[name_size_at])..] } else { bytes }
}

// Returns a sealed file's name, and the file that it would be without one.
pub fn split_name(bytes: [u8]) -> (Str, [u8]) fails Damaged {
  proved require is_sealed(bytes)

  claim if is_whole(bytes) { succeeds } else { fails :bad_header }
  claim if succeeds {
    result.0.bytes == name_of(bytes) and result.1 == without_name(bytes)
  }

  if format_of(bytes) != :named { return ("", bytes) }
  end = name_at + Int(bytes[name_size_at])
  if end == name_at or end > bytes.size { fail :bad_header }
  name = bytes[name_at..end].utf8() else fail :bad_header

  // The outer seal has held, so a file that's wrong inside wasn't just cut or damaged.
  unnamed = bytes[end..]
  check_seal(unnamed) catch _ { fail :bad_header }
  if format_of(unnamed) == :named { fail :bad_header }
  (name, unnamed)
}

// Returns a copy of an unnamed file that has this name.
pub fn add_name(unnamed: [u8], name: Str) -> List<u8> fails NameTooLong {
  proved require is_sealed(unnamed) and not is_named(unnamed)

  claim if name.size > 255 { fails long and long.size == name.size } else { succeeds }
  claim if succeeds {
    is_whole(result) and name_of(result) == name.bytes and without_name(result) == unnamed
  }

  if name.size > max_name_size { fail NameTooLong { size: name.size } }
  if name.is_empty() { return copy unnamed }

  var file = List<u8>()
  file.reserve_exact(name_at + name.size + unnamed.size)
  file.grow_to(name_size_at, 0)
  file.push(u8(name.size))
  file.extend(name)
  file.extend(unnamed)
  seal(edit file, :named)
  file
}
