// Builds the lookup tables that are worked out when the package is compiled.

pub inline fn filled_by<T: Copy, n>(entry_at: fn(Int) -> T) -> [T; n] {
  var entries = [entry_at(0); n]
  for at in 1..n { entries[at] = entry_at(at) }
  entries
}
