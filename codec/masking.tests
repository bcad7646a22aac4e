// Returns a long block's priorities at 48 kHz, where all but some bands have an energy of 16.
fn priorities_with(changes: [(Int, Energy)]) -> Priorities {
  var energies: [Energy; max_bands] = [16; max_bands]
  for (band, energy) in changes { energies[band] = energy }
  priorities(Bands(1024, :long), energies, 48_000)
}

test "a loud band takes bits from its neighbours, most of all from those above it" {
  (even, peaked) = (priorities_with([]), priorities_with([(12, 30)]))
  expect peaked[12] > even[12]
  expect 0 < even[11] - peaked[11] < even[13] - peaked[13]
  expect peaked[0] == even[0] and peaked[35] == even[35]
}

test "an equally loud band matters less in the treble, and least where it can't be heard" {
  even = priorities_with([])
  expect even[8] > even[20] > even[30] > even[40]
  expect deserved_bits(64, even[40], even[30] - 10 * log_steps) == 0
}

test "no band deserves bits at the highest cutoff, whatever its boost" (
  energies: [Energy; max_bands],
  sample_rate: SampleRate,
  boost: Boost,
) {
  for priority in priorities(Bands(1024, :long), energies, sample_rate)[..max_bands] {
    expect deserved_bits(64, priority, boosted(highest_cutoff, boost)) == 0
  }
}

test "the loudest band that there can be deserves no bits at the highest cutoff" {
  var energies: [Energy; max_bands] = [0; max_bands]
  energies[0] = max_energy
  priority = priorities(Bands(1, :long), energies, 1)[0]
  expect deserved_bits(64, priority, boosted(highest_cutoff, max_boost)) == 0
}

test boosted {
  100, 0    => 100
  100, 1    => 36
  100, 15   => -3292
  -4000, 15 => -4096
}

test deserved_bits {
  8, 128, 0    => 8
  8, 128, -128 => 16
  8, 128, 500  => 0
}
