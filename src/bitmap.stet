// A rectangle of cells that are each set or clear, packed so that 64 are compared at once.
part overlaps, regions

import ./floor { max_side }
import ./turn { Turn }

pub const max_scale = 4
const max_extent = max_scale * max_side

pub type Scale = Int where 1 <= it <= max_scale
pub type Extent = Int where 0 <= it <= max_extent

// A strip holds 64 columns, with a word for each row and its leftmost cell in the lowest bit.
pub type Bitmap { pub readonly height: Extent, pub readonly width: Extent, strips: List<List<u64>> }
  claim @strips.size == (@width + 63) / 64
  claim every strip in @strips { strip.size == @height }
  claim every i, strip in @strips {
    every word in strip { ends_within(word, @width - 64 * i) }
  }

// No bit is set past this many.
spec fn ends_within(word: u64, bits: Int) -> Bool {
  bits >= 64 or (bits >= 0 and (word >> bits) == 0)
}

pub inline fn Bitmap.new(height: Extent, width: Extent, is_set: fn(Int, Int) -> Bool) -> Bitmap {
  claim result.height == height and result.width == width
  claim every row in 0..height {
    every column in 0..width { result.has(row, column) == is_set(row, column) }
  }

  strips = List.filled_by((width + 63) / 64, strip => List.filled_by(height, row => {
    pack(min(width - 64 * strip, 64), bit => is_set(row, 64 * strip + bit))
  }))

  Bitmap { height, width, strips }
}

type BitCount = Int where 1 <= it <= 64

fn low_bits(count: BitCount) -> u64 { u64.max_value() >> (64 - count) }

inline fn pack(count: BitCount, is_set: fn(Int) -> Bool) -> u64 {
  claim every bit in 0..64 { has_bit(result, bit) == (bit < count and is_set(bit)) }
  claim ends_within(result, count)

  var word: u64 = 0
  for bit in 0..count {
    invariant every k in 0..64 { has_bit(word, k) == (k < bit and is_set(k)) }
    invariant ends_within(word, bit)

    word |= if is_set(bit) { u64(1) <<% bit } else { 0 }
  }

  word
}

pub spec fn Bitmap.has(self, row: Int, column: Int) -> Bool {
  0 <= row < @height and 0 <= column < @width and has_bit(@strips[column / 64][row], column % 64)
}

pub fn Bitmap.is_set(self, row: Int, column: Int) -> Bool {
  claim result == @has(row, column)

  0 <= row < @height
    and 0 <= column < @width
    and ((@strips[column / 64][row] >> (column % 64)) & 1) == 1
}

pub spec fn Bitmap.is_turn_of(self, original: Bitmap, turn: Turn) -> Bool {
  @height == (if turn.swaps_axes { original.width } else { original.height })
    and @width == (if turn.swaps_axes { original.height } else { original.width })
    and every row: Int, column: Int {
      @has(row, column) == original.has_once_turned(turn, row, column)
    }
}

// This checks `Turn.source`, so it mustn't call it.
spec fn Bitmap.has_once_turned(self, turn: Turn, row: Int, column: Int) -> Bool {
  (r, c) = if turn.swaps_axes { (column, row) } else { (row, column) }
  @has(
    if turn.flips_rows { @height - 1 - r } else { r },
    if turn.flips_columns { @width - 1 - c } else { c },
  )
}

pub fn Bitmap.turned(self, turn: Turn) -> Bitmap {
  claim never panics
  claim terminates
  claim result.is_turn_of(self, turn)

  (height, width) = turn.size_after(@height, @width)
  Bitmap(height, width, (row, column) => {
    (r, c) = turn.source(@height, @width, row, column)
    @is_set(r, c)
  })
}

// Each cell becomes a square that's `scale` cells across.
pub fn Bitmap.enlarged(self, scale: Scale) -> Bitmap {
  require @height <= max_side, @width <= max_side
  claim never panics
  claim terminates
  claim result.height == @height * scale and result.width == @width * scale
  claim every row in 0..result.height {
    every column in 0..result.width { result.has(row, column) == @has(row / scale, column / scale) }
  }

  wide = Bitmap(@height, @width * scale, (row, column) => @is_set(row, column / scale))
  strips = wide.strips.map(strip => List.filled_by(@height * scale, row => strip[row / scale]))
  Bitmap { height: @height * scale, width: wide.width, strips }
}

pub data Corner { is_bottom: Bool, is_right: Bool }

// How many overlapping cells are set in both of two bitmaps, in neither, and in just one.
pub data Tally { both: Int, neither: Int, one: Int }

// Lays one bitmap on the other, with this corner of each together.
pub fn tally(a: Bitmap, b: Bitmap, corner: Corner) -> Tally {
  claim result.both == overlap_count(a, b, corner, 2)
  claim result.one == overlap_count(a, b, corner, 1)
  claim result.neither == overlap_count(a, b, corner, 0)

  (height, width) = (min(a.height, b.height), min(a.width, b.width))
  (a_top, a_left) = a.origin(corner, height, width)
  (b_top, b_left) = b.origin(corner, height, width)
  var both = 0, one = 0
  for strip in 0..(width + 63) / 64 {
    invariant both == count_between(a, b, corner, 2, 0, min(64 * strip, width))
    invariant one == count_between(a, b, corner, 1, 0, min(64 * strip, width))

    (from, to) = (64 * strip, min(64 * strip + 64, width))
    (upper, lower) =
      (a.window(a_top, a_left + from, height), b.window(b_top, b_left + from, height))
    (in_both, in_one) = compare(upper, lower, to - from)
    proof strip_is_counted(a, b, corner, 2, upper, lower, from, to)
    proof strip_is_counted(a, b, corner, 1, upper, lower, from, to)
    both += in_both
    one += in_one
  }

  proof counts_add_up(a, b, corner)
  Tally { both, neither: height * width - both - one, one }
}

// Returns the top row and the left column of a rectangle of this size that lies in this corner.
fn Bitmap.origin(self, corner: Corner, height: Extent, width: Extent) -> (Int, Int) {
  (
    if corner.is_bottom { @height - height } else { 0 },
    if corner.is_right { @width - width } else { 0 },
  )
}

type Shift = Int where 0 <= it < 64

// Some rows of 64 columns, which begin `shift` bits into one strip and run on into the next.
type Window { first: [u64], next: [u64], shift: Shift }

fn Bitmap.window(self, top: Int, left: Int, height: Int) -> Window {
  require 0 <= top, 0 <= height <= @height - top, 0 <= left < @width
  claim result.first.size == height and result.next.size == height
  claim @shows(result, top, left)

  // Nothing past the right edge is counted, so any strip can stand in for one after the last.
  next = min(left / 64 + 1, @strips.size - 1)
  Window {
    first: @strips[left / 64][top..top + height],
    next: @strips[next][top..top + height],
    shift: left % 64,
  }
}

inline fn Window.word(self, row: Int) -> u64 {
  (@first[row] >> @shift) | ((@next[row] <<% 1) <<% (63 - @shift))
}

// Counts the cells that are set in both windows, and in just one, in their first columns.
simd fn compare(a: Window, b: Window, columns: BitCount) -> (Int, Int) {
  require a.next.size == a.first.size, b.first.size == a.first.size, b.next.size == a.first.size
  require a.first.size <= max_extent
  claim result.0 == window_count(a, b, 2, a.first.size, columns)
  claim result.1 == window_count(a, b, 1, a.first.size, columns)

  mask = low_bits(columns)
  var both = 0, one = 0
  for row in 0..a.first.size {
    invariant both == window_count(a, b, 2, row, columns)
    invariant one == window_count(a, b, 1, row, columns)

    proof pairs_are_counted(a.word(row), b.word(row), columns)
    both += (a.word(row) & b.word(row) & mask).count_ones()
    one += ((a.word(row) ^ b.word(row)) & mask).count_ones()
  }

  (both, one)
}
