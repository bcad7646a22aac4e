fn expect_cover(block_size: FrameSize, window: Window) {
  bands = Bands(block_size, window)
  var covered = 0
  for band in bands.all() {
    expect band.start == covered
    covered = band.end()
  }

  expect covered == block_size
}

test "bands cover a block of every size, with no gaps" {
  for size in 1..=1024 { expect_cover(size, :long) }
  for size in 1..=128 { expect_cover(size, :short) }
}

test "the usual blocks have all their bands" {
  expect Bands(1024, :long).all().size == max_bands
  expect Bands(128, :short).all().map(band => band.width) == [4, 4, 4, 4, 8, 8, 16, 16, 32, 32]
}
