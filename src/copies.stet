// Recognizing a room in its rotated and mirrored copies.
import codec
import sha256
import ./floor { Floor, max_side }
import ./turn { Turn, all_turns }

// Returns a text that a floor shares with all of its copies, however thick their outer walls are.
pub fn fingerprint(floor: Floor) -> Text {
  // With the bound on `digest`'s drawing, these show that it returns. A rule about every saved row
  // can only call a function that does.
  claim never panics
  claim terminates

  claim any turn: Turn { result == digest(turned(floor, turn)) }
  claim every turn: Turn { not digest(turned(floor, turn)) < result }

  all_turns.map(turn => digest(turned(floor, turn))).min() else panic("there are eight turns")
}

// Every rotation and reflection is a series of these two.
spec fn is_quarter_turn(original: Floor, other: Floor) -> Bool {
  other.height == original.width
    and other.width == original.height
    and every row in 0..other.height {
      every column in 0..other.width {
        other.free[row][column] == original.free[original.height - 1 - column][row]
      }
    }
}

spec fn is_mirror_image(original: Floor, other: Floor) -> Bool {
  other.height == original.height
    and other.width == original.width
    and every row in 0..other.height {
      every column in 0..other.width {
        other.free[row][column] == original.free[row][original.width - 1 - column]
      }
    }
}

// `steps` leads from the original to the other floor, by quarter turns and mirrorings.
pub spec fn is_copy(original: Floor, other: Floor, steps: [Floor]) -> Bool {
  steps.size > 0
    and identical(steps[0], original)
    and identical(steps[steps.size - 1], other)
    and every i in 1..steps.size {
      is_quarter_turn(steps[i - 1], steps[i]) or is_mirror_image(steps[i - 1], steps[i])
    }
}

pub proof fn copy_is_recognized(original: Floor, other: Floor, steps: [Floor]) {
  claim if is_copy(original, other, steps) { fingerprint(other) == fingerprint(original) }

  if steps.size > 1 {
    previous = steps[steps.size - 2]
    copy_is_recognized(original, previous, steps[..steps.size - 1])
    if is_quarter_turn(previous, other) { rotated_copy_is_recognized(previous, other) }
    if is_mirror_image(previous, other) { mirrored_copy_is_recognized(previous, other) }
  }
}

proof fn rotated_copy_is_recognized(original: Floor, other: Floor) {
  require is_quarter_turn(original, other)
  claim fingerprint(other) == fingerprint(original)

  prove every turn: Turn {
    identical(turned(other, turn), turned(original, turn.after_quarter_turn()))
  } by {
    same_cells(turned(other, turn), turned(original, turn.after_quarter_turn()))
  }
}

proof fn mirrored_copy_is_recognized(original: Floor, other: Floor) {
  require is_mirror_image(original, other)
  claim fingerprint(other) == fingerprint(original)

  prove every turn: Turn {
    identical(turned(other, turn), turned(original, turn.after_mirror()))
  } by {
    same_cells(turned(other, turn), turned(original, turn.after_mirror()))
  }
}

fn turned(floor: Floor, turn: Turn) -> Floor {
  (height, width) = turn.size_after(floor.height, floor.width)
  Floor(height, width, (row, column) => {
    (r, c) = turn.source(floor.height, floor.width, row, column)
    floor.is_free(r, c)
  })
}

// Hashes the smallest rectangle that holds all of the free cells. Saved scenes are compared by
// this, so a change to it has to work out their fingerprints again.
fn digest(floor: Floor) -> Text {
  var drawing = List<u8>()
  if bounds(floor) is some(box) {
    for row in box.top..=box.bottom {
      invariant drawing.size <= (row - box.top) * (max_side + 1)

      for column in box.left..=box.right {
        drawing.push(if floor.is_free(row, column) { '.' } else { '#' })
      }

      drawing.push('\n')
    }
  }

  codec.hex(sha256.sha256(drawing))
}

data Bounds { top: Int, bottom: Int, left: Int, right: Int }

// Returns none if no cell is free.
fn bounds(floor: Floor) -> Bounds? {
  Bounds {
    top: try floor.free.find_where(cells => cells.has(true)),
    bottom: try floor.free.find_last_where(cells => cells.has(true)),
    left: try floor.free.filter_map(cells => cells.find(true)).min(),
    right: try floor.free.filter_map(cells => cells.find_last_where(is_free => is_free)).max(),
  }
}

proof fn same_cells(a: Floor, b: Floor) {
  require a.height == b.height and a.width == b.width
  require every row in 0..a.height {
    every column in 0..a.width { a.free[row][column] == b.free[row][column] }
  }

  claim identical(a, b)
}
