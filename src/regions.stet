// Picking out the part of a bitmap that some cells are joined to.
part of bitmap

import ./floor { Cell }

// A flood's queue is proved to stay within this, so it can't outgrow memory. `State.rules` needs
// that, since it can only speak of a plan if the code that finds one is known to return.
const max_cells = max_extent * max_extent

// Keeps just the set cells that are seeds, or are joined to one by steps up, down, left or right
// over set cells.
pub fn Bitmap.joined_to(self, seeds: [Cell]) -> Bitmap {
  claim never panics
  claim terminates
  claim result.height == @height and result.width == @width

  var flood = Flood { reached: List.filled(@strips.size, List.filled(@height, u64(0))) }
  for seed in seeds {
    flood.enter(self, seed.column / 64, seed.row, u64(1) << (seed.column % 64))
  }

  while flood.grown.pop_front() is some((strip, row)) {
    invariant flood.fits(self)
    invariant flood.grown.size + flood.cells_left() <= max_cells
    decreases (flood.cells_left(), flood.grown.size)

    flood.spread(self, strip, row)
  }

  Bitmap { height: @height, width: @width, strips: flood.reached }
}

// `grown` has the strip and the row of each word whose new cells have yet to be followed.
type Flood { reached: List<List<u64>>, grown: Deque<(Int, Int)> = Deque() }

spec fn Flood.fits(self, bitmap: Bitmap) -> Bool {
  @reached.size == bitmap.strips.size
    and (every words in @reached { words.size == bitmap.height })
    and (every i, words in @reached {
      every row, word in words { (word & ~bitmap.strips[i][row]) == 0 }
    })
    and every place in @grown.items() {
      0 <= place.0 < @reached.size and 0 <= place.1 < bitmap.height
    }
}

spec fn Flood.cells_left(self) -> Int {
  claim result >= 0
  claim if every words in @reached { words.size <= max_extent } {
    result <= 64 * max_extent * @reached.size
  }

  @reached.sum(words => clear_bits(words))
}

spec fn clear_bits(words: [u64]) -> Int {
  claim 0 <= result <= 64 * words.size

  words.sum(word => 64 - word.count_ones())
}

// Steps from the cells that one word has reached onto the four words around it.
inline fn Flood.spread(edit self, bitmap: Bitmap, strip: Int, row: Int) {
  proved require @fits(bitmap)
  require @grown.size <= max_cells

  word = @reached[strip][row]
  @enter(bitmap, strip, row - 1, word)
  @enter(bitmap, strip, row + 1, word)
  @enter(bitmap, strip - 1, row, word <<% 63)
  @enter(bitmap, strip + 1, row, word >> 63)
}

// Steps onto these cells of one word, if they're set in the bitmap.
inline fn Flood.enter(edit self, bitmap: Bitmap, strip: Int, row: Int, cells: u64) {
  proved require @fits(bitmap)
  require @grown.size <= max_cells + 3  // so that one guard in `spread` covers its four steps
  claim @fits(bitmap)
  claim identical(self, old self) or @cells_left() < (old self).cells_left()
  claim @grown.size <= old @grown.size + 1

  if not (0 <= strip < bitmap.strips.size and 0 <= row < bitmap.height) { return }
  word = bitmap.strips[strip][row]
  fresh = cells & word & ~@reached[strip][row]
  if fresh != 0 {
    spec before = @reached[strip]
    @reached[strip][row] |= whole_runs(word, fresh)
    proof more_bits_count_more(before[row], @reached[strip][row])
    prove clear_bits(@reached[strip]) < clear_bits(before)
    @grown.push_back((strip, row))
  }
}

// Returns each unbroken run of the word's bits that has one of these. The stride doubles each time,
// and `upward` and `downward` are the bits that a stride that way can land on without crossing a
// gap.
fn whole_runs(word: u64, bits: u64) -> u64 {
  claim (result & bits) == bits and (result & ~(word | bits)) == 0

  var runs = bits, upward = word, downward = word
  for stride in [1, 2, 4, 8, 16, 32] {
    runs |= (upward & (runs <<% stride)) | (downward & (runs >> stride))
    upward &= upward <<% stride
    downward &= downward >> stride
  }

  runs
}

// Returns the smallest rectangle that holds the set cells, or none if there aren't any.
pub fn Bitmap.trimmed(self) -> Bitmap? {
  claim never panics
  claim if result is some(inner) { inner.height <= @height and inner.width <= @width }

  var top: Int = @height, bottom = 0, left: Int = @width, right = 0
  for strip, words in @strips {
    invariant @spans(top, bottom, left, right)

    for row, word in words {
      invariant @spans(top, bottom, left, right)

      if word == 0 { continue }
      proof ends_are_in_order(word, @width - 64 * strip)
      (top, bottom) = (min(top, row), max(bottom, row + 1))
      left = min(left, 64 * strip + word.trailing_zeros())
      right = max(right, 64 * strip + 64 - word.leading_zeros())
    }
  }

  if bottom == 0 { return none }
  (height, width) = (bottom - top, right - left)
  strips = List.filled_by((width + 63) / 64, strip => {
    window = @window(top, left + 64 * strip, height)
    List.filled_by(height, row => window.word(row) & low_bits(min(width - 64 * strip, 64)))
  })

  Bitmap { height, width, strips }
}

// The edges have yet to meet a set cell, or enclose some cells of the bitmap.
spec fn Bitmap.spans(self, top: Int, bottom: Int, left: Int, right: Int) -> Bool {
  0 <= top
    and bottom <= @height
    and 0 <= left
    and right <= @width
    and (bottom == 0 or (top < bottom and left < right))
}

proof fn ends_are_in_order(word: u64, bits: Int) {
  require word != 0, ends_within(word, bits)
  claim word.trailing_zeros() < 64 - word.leading_zeros() <= bits
}

proof fn more_bits_count_more(fewer: u64, more: u64) {
  require (fewer & ~more) == 0, fewer != more
  claim fewer.count_ones() < more.count_ones()
}
