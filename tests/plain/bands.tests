// Divides a block's coefficients into bands, which widen with frequency as the ear's do.

import ./dct
import ./layout { FrameSize, Window }
import ./pyramid { Width }

pub const max_bands = 42

const long_edges: List<Edge> = [
  0, 4, 8, 12, 16, 20, 24, 28, 32, 40, 48, 56, 64, 72, 80, 88, 96, 112, 128, 144, 160, 176, 192,
  208, 224, 240, 256, 288, 320, 352, 384, 416, 448, 480, 512, 576, 640, 704, 768, 832, 896, 960,
  1024,
]

// These are in the same units as long_edges, so a short block's first band has 4 coefficients too.
const short_edges: List<Edge> = [0, 32, 64, 96, 128, 192, 256, 384, 512, 768, 1024]
const edge_bits = 10

type Edge = Int where 0 <= it <= 1 << edge_bits

pub data Band { start: Int where 0 <= it < 1024, width: Width }

pub fn Band.end(self) -> Int { @start + @width }

pub type BandCount = Int where 0 <= it <= max_bands

pub type Bands { pub readonly block_size: FrameSize, count: BandCount, items: [Band; max_bands] }

// The edges are scaled to the block's size. A very small block leaves out the bands that vanish.
pub fn Bands.new(block_size: FrameSize, window: Window) -> Bands {
  require window == :long or block_size <= dct.short_size

  edges = if window == :long { long_edges } else { short_edges }
  var items = [Band { start: 0, width: 1 }; max_bands], count = 0, start = 0
  for edge in edges {
    end = (edge * block_size) >> edge_bits
    if end > start {
      items[count] = Band { start, width: end - start }
      count += 1
      start = end
    }
  }

  Bands { block_size, count, items }
}

pub fn Bands.all(self) -> [Band] { @items[..@count] }
