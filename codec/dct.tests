import math { pi }
import random

type BlockSize = Int where 1 <= it <= long_size

fn basis(size: Int, at: Int, bin: Int) -> F64 {
  (2.0 / F64(size)).sqrt() * (pi / F64(size) * (F64(at) + 0.5) * (F64(bin) + 0.5)).cos()
}

fn transform_one(edit block: [i32]) {
  var nothing = List<i32>()
  transform(edit block, edit nothing)
}

// Checks some bins against the transform's definition, in floating point.
fn expect_definition(block: [i32], tolerance: F64) {
  var result = copy block
  transform_one(edit result)
  for bin in 0..block.size by 1 + block.size / 32 {
    var exact = 0.0
    for at, value in block { exact += F64(value) * basis(block.size, at, bin) }
    expect (F64(result[bin]) - exact).abs() < tolerance
  }
}

fn noise(size: Size, seed: Int) -> List<i32> {
  var rng = random.new(seed)
  List.filled_by(size, _ => i32(rng.between(-1 << 22, 1 << 22)))
}

test "the transform follows its definition where its method changes" {
  expect_definition(noise(each(1, 2, 3, 127, 128, 129, 1023, 1024), 1), 32.0)
}

test "the transform follows its definition at any size" (size: BlockSize, seed: Int) {
  expect_definition(noise(size, seed), 32.0)
}

test "the transform undoes itself" (size: BlockSize, seed: Int) {
  block = noise(size, seed)
  var result = copy block
  transform_one(edit result)
  transform_one(edit result)
  for at, value in block { expect (result[at] - value).abs() <= 32 }
}

test "the largest norm fits, as one tone or one click" {
  size = each(1, 2, 3, 127, 128, 129, 700, 1023, 1024)
  place = each(0, size / 2, size - 1)
  tone = List.filled_by(size, at => {
    i32((F64(1 << 29) * basis(size, at, place)).to_int() else panic("the tone is finite"))
  })

  expect_definition(tone, 256.0)
  expect_definition(List.filled_by(size, at => if at == place { i32(1 << 29) } else { 0 }), 256.0)
}
