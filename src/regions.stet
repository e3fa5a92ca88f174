// Picking out the part of a bitmap that some cells are joined to.
part of bitmap

import ./floor { Cell }

// Keeps just the set cells that are seeds, or are joined to one by steps up, down, left or right
// over set cells.
pub fn Bitmap.joined_to(self, seeds: [Cell]) -> Bitmap {
  var flood = Flood { reached: List.filled(@strips.size, List.filled(@height, u64(0))) }
  for seed in seeds {
    flood.enter(self, seed.column / 64, seed.row, u64(1) << (seed.column % 64))
  }

  while flood.grown.pop_front() is some((strip, row)) {
    word = flood.reached[strip][row]
    flood.enter(self, strip, row - 1, word)
    flood.enter(self, strip, row + 1, word)
    flood.enter(self, strip - 1, row, word <<% 63)
    flood.enter(self, strip + 1, row, word >> 63)
  }

  Bitmap { height: @height, width: @width, strips: flood.reached }
}

// `grown` has the strip and the row of each word whose new cells have yet to be followed.
type Flood { reached: List<List<u64>>, grown: Deque<(Int, Int)> = Deque() }

// Steps onto these cells of one word, if they're set in the bitmap.
inline fn Flood.enter(edit self, bitmap: Bitmap, strip: Int, row: Int, cells: u64) {
  if not (0 <= strip < bitmap.strips.size and 0 <= row < bitmap.height) { return }
  word = bitmap.strips[strip][row]
  fresh = cells & word & ~@reached[strip][row]
  if fresh != 0 {
    @reached[strip][row] |= whole_runs(word, fresh)
    @grown.push_back((strip, row))
  }
}

// Returns each unbroken run of the word's bits that has one of these. The stride doubles each time,
// and `upward` and `downward` are the bits that a stride that way can land on without crossing a
// gap.
fn whole_runs(word: u64, bits: u64) -> u64 {
  var runs = bits, upward = word, downward = word
  for stride in [1, 2, 4, 8, 16, 32] {
    runs |= (upward & (runs <<% stride)) | (downward & (runs >> stride))
    upward &= upward <<% stride
    downward &= downward >> stride
  }

  runs
}

// Returns the smallest rectangle that holds the set cells, or none if there aren't any.
pub fn Bitmap.trimmed(self) -> Bitmap? {
  var top: Int = @height, bottom = 0, left: Int = @width, right = 0
  for strip, words in @strips {
    for row, word in words {
      if word == 0 { continue }
      (top, bottom) = (min(top, row), max(bottom, row + 1))
      left = min(left, 64 * strip + word.trailing_zeros())
      right = max(right, 64 * strip + 64 - word.leading_zeros())
    }
  }

  if bottom == 0 { return none }
  (height, width) = (bottom - top, right - left)
  strips = List.filled_by((width + 63) / 64, strip => {
    window = @window(top, left + 64 * strip, height)
    List.filled_by(height, row => window.word(row) & low_bits(min(width - 64 * strip, 64)))
  })

  Bitmap { height, width, strips }
}
