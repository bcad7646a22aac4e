fn Fade.levels(self, done: Int, count: Size) -> List<Level> {
  var levels = List<Level>.filled(count, 0)
  @write_levels(done, edit levels)
  levels
}

test "a fade in over four samples rises quickly, and then stays at full" {
  levels = Fade { from: 0, to: full, length: 4 }.levels(0, 6)
  expect levels == [32_768, 46_340, 56_755, full, full, full]
}

test "the longest fade out is exact from end to end" {
  longest = Fade { from: full, to: 0, length: 100_000_000 }
  expect longest.levels(0, 1) == [65_535]
  expect longest.levels(74_999_999, 1) == [32_768]
  expect longest.levels(99_999_998, 3) == [6, 0, 0]
}

test "a fade over no samples has already arrived" {
  expect Fade { from: 9, to: 700, length: 0 }.level_after(0) == 700
}

test "a crossfade keeps its power" (length: FadeLength, count: FadeLength) {
  rising = Fade { from: 0, to: full, length }.level_after(count)
  falling = Fade { from: full, to: 0, length }.level_after(count)
  expect (full - 2).pow(2) <= rising.pow(2) + falling.pow(2) <= full.pow(2)
}

test "a run of levels has each sample's own" (fade: Fade, done: FadeLength) {
  start = each(done, max(fade.length - 20, 0))
  for at, level in fade.levels(start, 40) {
    expect level == fade.level_after(start + at + 1)
    if fade.is_silent_after(start) { expect level == 0 }
  }
}
