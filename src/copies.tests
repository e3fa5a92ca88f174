import random
import ./floor { Grid }

fn print_of(grid: Grid) -> Text { fingerprint(Floor.of(grid)) }

const room: Grid = [".T..", "...."]

test "all eight ways to lay a room down have one fingerprint" {
  ways: List<Grid> = [
    [".T..", "...."],
    ["..T.", "...."],
    ["....", ".T.."],
    ["....", "..T."],
    ["..", "T.", "..", ".."],
    ["..", ".T", "..", ".."],
    ["..", "..", "T.", ".."],
    ["..", "..", ".T", ".."],
  ]
  for grid in ways { expect print_of(grid) == print_of(room) }
}

test "other furniture or thicker walls don't disguise a room" {
  expect print_of([".#..", "...."]) == print_of(room)
  expect print_of(["#######", "##....#", "##..S.#", "#######", "#######"]) == print_of(room)
}

test "a different floor has a different fingerprint" {
  others: List<Grid> = [
    ["T...", "...."],
    ["....", "...."],
    [".T......"],
    [".T", "..", "..", ".."],
    ["#"],
  ]
  for grid in others { expect print_of(grid) != print_of(room) }
}

// The count is that of the 3 by 3 binary matrices up to rotation and reflection (OEIS A054247).
test "the 512 ways to furnish the middle of a 5 by 5 room make 102 rooms" {
  var prints = Set<Text>()
  for bits in 0..512 {
    prints.add(fingerprint(Floor(5, 5, (row, column) => {
      not (1 <= row <= 3 and 1 <= column <= 3) or ((bits >> (3 * row + column - 4)) & 1) == 0
    })))
  }

  expect prints.size == 102
}

test "fingerprints stay as they were saved" {
  expect print_of(room) == "24f452a26dc21e80ddb3a2f26b79634c166b6762a8322d1568b9b3cbd4a37c2b"
}

// A plain model of NOTES.md's rule for copies, which shares no code with `fingerprint`.
type Plan = List<List<Bool>>

fn rotated(plan: Plan) -> Plan {
  List.filled_by(plan.first()?.size else 0, column => plan.reversed().map(row => row[column]))
}

// Drops the blocked rows at the bottom, and does the same for the other three sides.
fn trimmed(take plan: Plan) -> Plan {
  for _ in 0..4 {
    while plan.last() is some(row) and not row.has(true) { _ = plan.pop() }
    plan = rotated(plan)
  }

  plan
}

fn all_ways(take plan: Plan) -> List<Plan> {
  var ways = List<Plan>()
  for _ in 0..4 {
    ways += [plan, plan.reversed()]
    plan = rotated(plan)
  }

  ways
}

fn print_of_plan(plan: Plan) -> Text {
  print_of(plan.map(row => row.map(is_free => if is_free { "." } else { "#" }).join("")))
}

test "of all rooms with up to 12 cells, two share a fingerprint just if they're copies" {
  var rooms = Map<Text, Plan>(), prints = Map<Plan, Text>()
  for height in 1..=12 {
    width = 12 / height
    for bits in 0..1 << (height * width) {
      plan = List.filled_by(
        height,
        r => List.filled_by(width, c => ((bits >> (r * width + c)) & 1) == 1),
      )
      least = all_ways(trimmed(plan)).min() else panic("there are eight ways")
      print = print_of_plan(plan)
      expect rooms.get_or_insert(print, least) == least
      expect prints.get_or_insert(least, print) == print
    }
  }
}

type Length = Int where 1 <= it <= 40
type Thickness = Int where 0 <= it <= 3

test "a larger room is recognized inside any walls, but not once a cell has changed" (
  height: Length,
  width: Length,
  walls: [Thickness; 4],
  seed: u32,
) {
  var rng = random.new(seed)
  var plan = List.filled_by(height, _ => List.filled_by(width, _ => rng.below(4) > 0))
  print = print_of_plan(plan)
  for thickness in walls {
    plan = rotated(plan + List.filled(thickness, List.filled(plan[0].size, false)))
  }

  for way in all_ways(plan) { expect print_of_plan(way) == print }

  (row, column) = (rng.below(plan.size), rng.below(plan[0].size))
  plan[row][column] = not plan[row][column]
  expect print_of_plan(plan) != print
}
