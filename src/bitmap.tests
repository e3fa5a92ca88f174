import random
import ./turn { all_turns }

fn drawn(rows: [Str]) -> Bitmap {
  Bitmap(rows.size, rows[0].size, (row, column) => rows[row][column] == 'x')
}

test "a bitmap is turned in eight different ways" {
  ways = [
    drawn(["xx.", "..."]),
    drawn(["...", "xx."]),
    drawn([".xx", "..."]),
    drawn(["...", ".xx"]),
    drawn(["x.", "x.", ".."]),
    drawn([".x", ".x", ".."]),
    drawn(["..", "x.", "x."]),
    drawn(["..", ".x", ".x"]),
  ]
  expect all_turns.map(turn => ways[0].turned(turn)) == ways
}

expect drawn(["x.", ".."]).enlarged(2) == drawn(["xx..", "xx..", "....", "...."])

test "a tally counts each overlapping cell once, wherever the words' edges fall" {
  var rng = random.new(1)
  widths = [1, 63, 64, 65, 127, 128, 130, 256]
  a = List.filled_by(3, _ => List.filled_by(256, _ => rng.below(2) == 0))
  b = List.filled_by(5, _ => List.filled_by(256, _ => rng.below(2) == 0))
  (a_width, b_width) = (each(widths), each(widths))
  corner = Corner { is_bottom: each(false, true), is_right: each(false, true) }

  var counts = [0; 3]
  for down in 0..3 {
    for across in 0..min(a_width, b_width) {
      (a_row, b_row) = if corner.is_bottom { (2 - down, 4 - down) } else { (down, down) }
      (a_column, b_column) = if corner.is_right {
        (a_width - 1 - across, b_width - 1 - across)
      } else {
        (across, across)
      }

      counts[Int(a[a_row][a_column]) + Int(b[b_row][b_column])] += 1
    }
  }

  expect tally(Bitmap(3, a_width, (r, c) => a[r][c]), Bitmap(5, b_width, (r, c) => b[r][c]), corner)
    == Tally { neither: counts[0], one: counts[1], both: counts[2] }
}
