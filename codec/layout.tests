fn frame_sizes(length: Length) -> List<Int> {
  List.filled_by(frame_count(length), frame => Int(size_of_frame(length, frame)))
}

test frame_sizes {
  1    => [1]
  1024 => [1024]
  1025 => [512, 513]
  2048 => [1024, 1024]
  3073 => [1024, 1024, 512, 513]
  4095 => [1024, 1024, 1023, 1024]
}

test frame_at {
  1025, 511                => 0
  1025, 512                => 1
  3072, 2047               => 1
  0xffff_ffff, 0xffff_fffe => 0x3f_ffff
}

test near_join {
  1  => [0]
  5  => [0, 1, 2, 3, 4]
  7  => [0, 1, 3, 4, 5, 6]
  47 => [0, 1, 43, 44, 45, 46]
}

test "the frames form a ring" {
  expect frame_before(3000, 0) == 2 and frame_after(3000, 2) == 0
  expect frame_before(3000, 2) == 1 and frame_after(3000, 0) == 1
  expect frame_before(5, 0) == 0 and frame_after(5, 0) == 0
}

test "blocks fill their frame, and none is empty" (frame: FrameLayout) {
  var covered = 0
  for block in 0..frame.block_count() {
    (start, end) = frame.block(block)
    expect start == covered and end > start
    expect frame.window == :long or end - start <= dct.short_size
    covered = end
  }

  expect covered == frame.size
}
