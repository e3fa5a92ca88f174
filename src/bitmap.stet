// A rectangle of cells that are each set or clear, packed so that 64 are compared at once.
part regions

import ./copies { Turn }
import ./floor { max_side }

pub const max_scale = 4

pub type Scale = Int where 1 <= it <= max_scale
pub type Extent = Int where 0 <= it <= max_scale * max_side

// A strip holds 64 columns, with a word for each row and its leftmost cell in the lowest bit.
pub type Bitmap { pub readonly height: Extent, pub readonly width: Extent, strips: List<List<u64>> }
  claim @strips.size == (@width + 63) / 64
  claim every strip in @strips { strip.size == @height }

pub inline fn Bitmap.new(height: Extent, width: Extent, is_set: fn(Int, Int) -> Bool) -> Bitmap {
  strips = List.filled_by((width + 63) / 64, strip => List.filled_by(height, row => {
    pack(min(width - 64 * strip, 64), bit => is_set(row, 64 * strip + bit))
  }))

  Bitmap { height, width, strips }
}

type BitCount = Int where 1 <= it <= 64

fn low_bits(count: BitCount) -> u64 { u64.max_value() >> (64 - count) }

inline fn pack(count: BitCount, is_set: fn(Int) -> Bool) -> u64 {
  var word: u64 = 0
  for bit in 0..count { word |= u64(Int(is_set(bit))) <<% bit }
  word
}

pub fn Bitmap.is_set(self, row: Int, column: Int) -> Bool {
  0 <= row < @height
    and 0 <= column < @width
    and ((@strips[column / 64][row] >> (column % 64)) & 1) == 1
}

pub fn Bitmap.turned(self, turn: Turn) -> Bitmap {
  (height, width) = if turn.swaps_axes { (@width, @height) } else { (@height, @width) }
  Bitmap(height, width, (row, column) => {
    (r, c) = if turn.swaps_axes { (column, row) } else { (row, column) }
    @is_set(
      if turn.flips_rows { @height - 1 - r } else { r },
      if turn.flips_columns { @width - 1 - c } else { c },
    )
  })
}

// Each cell becomes a square that's `scale` cells across.
pub fn Bitmap.enlarged(self, scale: Scale) -> Bitmap {
  require @height <= max_side, @width <= max_side

  wide = Bitmap(@height, @width * scale, (row, column) => @is_set(row, column / scale))
  strips = wide.strips.map(strip => List.filled_by(@height * scale, row => strip[row / scale]))
  Bitmap { height: @height * scale, width: wide.width, strips }
}

pub data Corner { is_bottom: Bool, is_right: Bool }

// How many overlapping cells are set in both of two bitmaps, in neither, and in just one.
pub data Tally { both: Int, neither: Int, one: Int }

// Lays one bitmap on the other, with this corner of each together.
pub fn tally(a: Bitmap, b: Bitmap, corner: Corner) -> Tally {
  (height, width) = (min(a.height, b.height), min(a.width, b.width))
  (a_top, a_left) = a.origin(corner, height, width)
  (b_top, b_left) = b.origin(corner, height, width)
  var both = 0, one = 0
  for strip in 0..(width + 63) / 64 {
    (in_both, in_one) = compare(
      a.window(a_top, a_left + 64 * strip, height),
      b.window(b_top, b_left + 64 * strip, height),
      min(width - 64 * strip, 64),
    )
    both += in_both
    one += in_one
  }

  Tally { both, neither: height * width - both - one, one }
}

// Returns the top row and the left column of a rectangle of this size that lies in this corner.
fn Bitmap.origin(self, corner: Corner, height: Extent, width: Extent) -> (Int, Int) {
  (
    if corner.is_bottom { @height - height } else { 0 },
    if corner.is_right { @width - width } else { 0 },
  )
}

type Shift = Int where 0 <= it < 64

// Some rows of 64 columns, which begin `shift` bits into one strip and run on into the next.
type Window { first: [u64], next: [u64], shift: Shift }

fn Bitmap.window(self, top: Int, left: Int, height: Int) -> Window {
  // Nothing past the right edge is counted, so any strip can stand in for one after the last.
  next = min(left / 64 + 1, @strips.size - 1)
  Window {
    first: @strips[left / 64][top..top + height],
    next: @strips[next][top..top + height],
    shift: left % 64,
  }
}

inline fn Window.word(self, row: Int) -> u64 {
  (@first[row] >> @shift) | ((@next[row] <<% 1) <<% (63 - @shift))
}

// Counts the cells that are set in both windows, and in just one, in their first columns.
simd fn compare(a: Window, b: Window, columns: BitCount) -> (Int, Int) {
  require a.next.size == a.first.size, b.first.size == a.first.size, b.next.size == a.first.size
  require a.first.size <= max_scale * max_side

  mask = low_bits(columns)
  var both = 0, one = 0
  for row in 0..a.first.size {
    both += (a.word(row) & b.word(row) & mask).count_ones()
    one += ((a.word(row) ^ b.word(row)) & mask).count_ones()
  }

  (both, one)
}
