import ./floor { Grid }

fn print_of(grid: Grid) -> Text { fingerprint(Floor.of(grid)) }

const room: Grid = [".T..", "...."]

test "all eight ways to lay a room down have one fingerprint" {
  ways: List<Grid> = [
    [".T..", "...."],
    ["..T.", "...."],
    ["....", ".T.."],
    ["....", "..T."],
    ["..", "T.", "..", ".."],
    ["..", ".T", "..", ".."],
    ["..", "..", "T.", ".."],
    ["..", "..", ".T", ".."],
  ]
  for grid in ways { expect print_of(grid) == print_of(room) }
}

test "other furniture or thicker walls don't disguise a room" {
  expect print_of([".#..", "...."]) == print_of(room)
  expect print_of(["#######", "##....#", "##..S.#", "#######", "#######"]) == print_of(room)
}

test "a different floor has a different fingerprint" {
  others: List<Grid> = [
    ["T...", "...."],
    ["....", "...."],
    [".T......"],
    [".T", "..", "..", ".."],
    ["#"],
  ]
  for grid in others { expect print_of(grid) != print_of(room) }
}

// The count is that of the 3 by 3 binary matrices up to rotation and reflection (OEIS A054247).
test "the 512 ways to furnish the middle of a 5 by 5 room make 102 rooms" {
  var prints = Set<Text>()
  for bits in 0..512 {
    prints.add(fingerprint(Floor(5, 5, (row, column) => {
      not (1 <= row <= 3 and 1 <= column <= 3) or ((bits >> (3 * row + column - 4)) & 1) == 0
    })))
  }

  expect prints.size == 102
}

test "fingerprints stay as they were saved" {
  expect print_of(room) == "24f452a26dc21e80ddb3a2f26b79634c166b6762a8322d1568b9b3cbd4a37c2b"
}
