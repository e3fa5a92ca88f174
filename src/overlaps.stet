// What `tally` counts, a cell at a time, and the lemmas that tie its words to that. None of this
// runs.
part of bitmap

// How many overlapping cells are set in exactly `n` of the two bitmaps.
pub spec fn overlap_count(a: Bitmap, b: Bitmap, corner: Corner, n: Int) -> Int {
  claim result >= 0

  count_between(a, b, corner, n, 0, min(a.width, b.width))
}

// The same, for just some of the overlap's columns.
spec fn count_between(a: Bitmap, b: Bitmap, corner: Corner, n: Int, from: Int, to: Int) -> Int {
  range_list(0, min(a.height, b.height)).sum(row => count_in_row(a, b, corner, n, row, from, to))
}

spec fn count_in_row(
  a: Bitmap,
  b: Bitmap,
  corner: Corner,
  n: Int,
  row: Int,
  from: Int,
  to: Int,
) -> Int {
  range_list(from, to).sum(column => Int(layers(a, b, corner, row, column) == n))
}

// In how many of the two this cell of their overlap is set.
spec fn layers(a: Bitmap, b: Bitmap, corner: Corner, row: Int, column: Int) -> Int {
  Int(a.has_over(b, corner, row, column)) + Int(b.has_over(a, corner, row, column))
}

spec fn Bitmap.has_over(self, other: Bitmap, corner: Corner, row: Int, column: Int) -> Bool {
  @has(
    if corner.is_bottom { row + max(@height - other.height, 0) } else { row },
    if corner.is_right { column + max(@width - other.width, 0) } else { column },
  )
}

spec fn Window.bits(self, row: Int) -> u64 {
  if 0 <= row < @first.size and row < @next.size { @word(row) } else { 0 }
}

spec fn Bitmap.shows(self, window: Window, top: Int, left: Int) -> Bool {
  every row in 0..window.first.size {
    every bit in 0..min(@width - left, 64) {
      has_bit(window.bits(row), bit) == @has(top + row, left + bit)
    }
  }
}

spec fn window_count(a: Window, b: Window, n: Int, rows: Int, columns: Int) -> Int {
  range_list(0, rows).sum(row => bit_count(a.bits(row), b.bits(row), n, columns))
}

spec fn bit_count(a: u64, b: u64, n: Int, bits: Int) -> Int {
  range_list(0, bits).count(bit => Int(has_bit(a, bit)) + Int(has_bit(b, bit)) == n)
}

proof fn pairs_are_counted(a: u64, b: u64, bits: BitCount) {
  claim (a & b & low_bits(bits)).count_ones() == bit_count(a, b, 2, bits)
  claim ((a ^ b) & low_bits(bits)).count_ones() == bit_count(a, b, 1, bits)

  if bits > 1 {
    pairs_are_counted(a, b, bits - 1)
    one_more_bit(a & b, bits)
    one_more_bit(a ^ b, bits)
  }
}

proof fn one_more_bit(word: u64, bits: BitCount) {
  require bits > 1
  claim (word & low_bits(bits)).count_ones()
    == (word & low_bits(bits - 1)).count_ones() + Int(has_bit(word, bits - 1))
}

proof fn strip_is_counted(
  a: Bitmap,
  b: Bitmap,
  corner: Corner,
  n: Int,
  upper: Window,
  lower: Window,
  from: Int,
  to: Int,
) {
  require 0 <= from <= to
  require every row in 0..min(a.height, b.height) {
    every bit in 0..to - from {
      Int(has_bit(upper.bits(row), bit)) + Int(has_bit(lower.bits(row), bit))
        == layers(a, b, corner, row, from + bit)
    }
  }

  claim count_between(a, b, corner, n, 0, to)
    == count_between(a, b, corner, n, 0, from)
      + window_count(upper, lower, n, min(a.height, b.height), to - from)

  prove every row in 0..min(a.height, b.height) {
    count_in_row(a, b, corner, n, row, 0, to)
      == count_in_row(a, b, corner, n, row, 0, from)
        + bit_count(upper.bits(row), lower.bits(row), n, to - from)
  } by {
    word_is_counted(a, b, corner, n, row, upper.bits(row), lower.bits(row), from, to)
  }
}

proof fn word_is_counted(
  a: Bitmap,
  b: Bitmap,
  corner: Corner,
  n: Int,
  row: Int,
  upper: u64,
  lower: u64,
  from: Int,
  to: Int,
) {
  require 0 <= from <= to
  require every bit in 0..to - from {
    Int(has_bit(upper, bit)) + Int(has_bit(lower, bit)) == layers(a, b, corner, row, from + bit)
  }

  claim count_in_row(a, b, corner, n, row, 0, to)
    == count_in_row(a, b, corner, n, row, 0, from) + bit_count(upper, lower, n, to - from)

  if to > from {
    word_is_counted(a, b, corner, n, row, upper, lower, from, to - 1)
  }
}

proof fn counts_add_up(a: Bitmap, b: Bitmap, corner: Corner) {
  claim overlap_count(a, b, corner, 0)
      + overlap_count(a, b, corner, 1)
      + overlap_count(a, b, corner, 2)
    == min(a.height, b.height) * min(a.width, b.width)

  width = min(a.width, b.width)
  prove every row: Int {
    count_in_row(a, b, corner, 0, row, 0, width)
        + count_in_row(a, b, corner, 1, row, 0, width)
        + count_in_row(a, b, corner, 2, row, 0, width)
      == width
  }
}

// Where this corner of a bitmap is after the turn.
pub spec fn Corner.turned(self, turn: Turn) -> Corner {
  (is_bottom, is_right) = (@is_bottom != turn.flips_rows, @is_right != turn.flips_columns)
  if turn.swaps_axes {
    Corner { is_bottom: is_right, is_right: is_bottom }
  } else {
    Corner { is_bottom, is_right }
  }
}

pub proof fn turning_both_keeps_count(
  a: Bitmap,
  b: Bitmap,
  turned_a: Bitmap,
  turned_b: Bitmap,
  turn: Turn,
  corner: Corner,
  n: Int,
) {
  require turned_a.is_turn_of(a, turn), turned_b.is_turn_of(b, turn)
  claim overlap_count(turned_a, turned_b, corner.turned(turn), n) == overlap_count(a, b, corner, n)
  claim overlap_count(turned_b, turned_a, corner.turned(turn), n) == overlap_count(a, b, corner, n)

  flips = Turn { ..turn, swaps_axes: false }
  if turn.swaps_axes {
    flipping_keeps_count(a, b, a.turned(flips), b.turned(flips), flips, corner, n)
    swapping_axes_keeps_count(
      a.turned(flips),
      b.turned(flips),
      turned_a,
      turned_b,
      corner.turned(flips),
      n,
    )
  } else {
    flipping_keeps_count(a, b, turned_a, turned_b, flips, corner, n)
  }

  order_keeps_count(turned_a, turned_b, corner.turned(turn), n)
}

proof fn order_keeps_count(a: Bitmap, b: Bitmap, corner: Corner, n: Int) {
  claim overlap_count(a, b, corner, n) == overlap_count(b, a, corner, n)
}

proof fn flipping_keeps_count(
  a: Bitmap,
  b: Bitmap,
  flipped_a: Bitmap,
  flipped_b: Bitmap,
  turn: Turn,
  corner: Corner,
  n: Int,
) {
  require not turn.swaps_axes, flipped_a.is_turn_of(a, turn), flipped_b.is_turn_of(b, turn)
  claim overlap_count(flipped_a, flipped_b, corner.turned(turn), n)
    == overlap_count(a, b, corner, n)

  (height, width, moved) = (min(a.height, b.height), min(a.width, b.width), corner.turned(turn))
  prove every row in 0..height {
    count_in_row(flipped_a, flipped_b, moved, n, row, 0, width)
      == count_in_row(a, b, corner, n, flipped(row, height, turn.flips_rows), 0, width)
  } by {
    flipping_keeps_sum(
      width,
      turn.flips_columns,
      column => Int(layers(flipped_a, flipped_b, moved, row, column) == n),
      column => Int(layers(a, b, corner, flipped(row, height, turn.flips_rows), column) == n),
    )
  }

  flipping_keeps_sum(
    height,
    turn.flips_rows,
    row => count_in_row(flipped_a, flipped_b, moved, n, row, 0, width),
    row => count_in_row(a, b, corner, n, row, 0, width),
  )
}

spec fn flipped(at: Int, size: Int, flips: Bool) -> Int {
  if flips { size - 1 - at } else { at }
}

proof fn flipping_keeps_sum(size: Int, flips: Bool, ours: fn(Int) -> Int, theirs: fn(Int) -> Int) {
  require size >= 0, every at in 0..size { ours(at) == theirs(flipped(at, size, flips)) }
  claim range_list(0, size).sum(ours) == range_list(0, size).sum(theirs)

  if flips { opposite_ends_match(size, size, ours, theirs) }
}

proof fn opposite_ends_match(size: Int, count: Int, ours: fn(Int) -> Int, theirs: fn(Int) -> Int) {
  require 0 <= count <= size, every at in 0..size { ours(at) == theirs(size - 1 - at) }
  claim range_list(0, count).sum(ours) == range_list(size - count, size).sum(theirs)

  if count > 0 {
    opposite_ends_match(size, count - 1, ours, theirs)
    first_term_comes_off(size - count, size, theirs)
  }
}

proof fn first_term_comes_off(from: Int, to: Int, term: fn(Int) -> Int) {
  require from < to
  decreases to - from
  claim range_list(from, to).sum(term) == term(from) + range_list(from + 1, to).sum(term)

  if to > from + 1 { first_term_comes_off(from, to - 1, term) }
}

const swap_of_axes = Turn { flips_rows: false, flips_columns: false, swaps_axes: true }

proof fn swapping_axes_keeps_count(
  a: Bitmap,
  b: Bitmap,
  swapped_a: Bitmap,
  swapped_b: Bitmap,
  corner: Corner,
  n: Int,
) {
  require swapped_a.is_turn_of(a, swap_of_axes), swapped_b.is_turn_of(b, swap_of_axes)
  claim overlap_count(swapped_a, swapped_b, corner.turned(swap_of_axes), n)
    == overlap_count(a, b, corner, n)

  (height, width, moved) =
    (min(a.height, b.height), min(a.width, b.width), corner.turned(swap_of_axes))
  prove every row: Int, column: Int {
    layers(swapped_a, swapped_b, moved, column, row) == layers(a, b, corner, row, column)
  }

  sum_by_rows_or_columns(
    range_list(0, height),
    range_list(0, width),
    (row, column) => Int(layers(a, b, corner, row, column) == n),
    row => count_in_row(a, b, corner, n, row, 0, width),
    column => count_in_row(swapped_a, swapped_b, moved, n, column, 0, height),
  )
}
