import random
import ./floor { Cell }
import ./inspection { Layout }
import ./rooms { enlarged, mirrored, painted, quarter_turned, scene_a, variants_of_a, widened }

fn likeness_of(a: Layout, b: Layout) -> Int {
  ours = a.plan() else return 0
  theirs = b.plan() else return 0
  Stencil.of(ours).likeness(theirs)
}

test "each variant of scene A has its known likeness, in both directions" {
  for (layout, expected) in variants_of_a() {
    expect likeness_of(scene_a, layout) == expected and likeness_of(layout, scene_a) == expected
  }
}

// A plain model of likeness as README.md defines it, which shares no code with plans, bitmaps or
// stencils.
type Cells = List<List<Bool>>

fn model_plan(layout: Layout) -> Cells? {
  var open = Set<(Int, Int)>()
  var pending: List<(Int, Int)> = [
    (layout.start.row, layout.start.column),
    (layout.goal.row, layout.goal.column),
  ]
  while pending.pop() is some((r, c)) {
    if layout.grid.get(r)?.get(c) != '.' or open.has((r, c)) { continue }
    open.add((r, c))
    pending += [(r - 1, c), (r + 1, c), (r, c - 1), (r, c + 1)]
  }

  (rows, columns) = (open.map(it => it.0), open.map(it => it.1))
  (top, bottom, left, right) =
    (try rows.min(), try rows.max(), try columns.min(), try columns.max())
  List.filled_by(bottom - top + 1, r => {
    List.filled_by(right - left + 1, c => open.has((top + r, left + c)))
  })
}

fn rotated(cells: Cells) -> Cells {
  List.filled_by(cells[0].size, column => cells.map(row => row[column]).reversed())
}

fn scaled(cells: Cells, scale: Int) -> Cells {
  cells.flat_map(row => List.filled(scale, row.flat_map(cell => List.filled(scale, cell))))
}

fn score_at_top_left(a: Cells, b: Cells) -> Int {
  for (x, y) in [(a.size, b.size), (a[0].size, b[0].size)] {
    if max(x, y) - min(x, y) > max(x, y) / 10 { return 0 }
  }

  var open = 0, blocked = 0, differing = 0
  for r in 0..min(a.size, b.size) {
    for c in 0..min(a[0].size, b[0].size) {
      if a[r][c] != b[r][c] { differing += 1 } else if a[r][c] { open += 1 } else { blocked += 1 }
    }
  }

  if differing == 0 { 100 } else { 100 * min(open, blocked) / (min(open, blocked) + differing) }
}

fn model_likeness(a: Layout, b: Layout) -> Int {
  (some(ours), some(theirs)) = (model_plan(a), model_plan(b)) else return 0
  var best = 0
  for (our_scale, their_scale) in [(1, 1), (2, 1), (3, 1), (4, 1), (1, 2), (1, 3), (1, 4)] {
    var upper = scaled(ours, our_scale), lower = scaled(theirs, their_scale)

    // Rotating the lower plan brings each of its corners to the top left.
    for _ in 0..4 {
      for _ in 0..4 {
        for way in [upper, upper.reversed()] { best = max(best, score_at_top_left(way, lower)) }
        upper = rotated(upper)
      }

      lower = rotated(lower)
    }
  }

  best
}

fn random_layout(
  edit rng: random.Rng,
  height: Int,
  width: Int,
  percent_blocked: Int = 25,
) -> Layout {
  Layout {
    grid: List.filled_by(height, _ => {
      List.filled_by(width, _ => if rng.below(100) < percent_blocked { "T" } else { "." }).join("")
    }),
    start: Cell { row: rng.below(height), column: rng.below(width) },
    goal: Cell { row: rng.below(height), column: rng.below(width) },
    robot_width: 1 + rng.below(3),
  }
}

// With about 40% of the cells blocked, the floor is barely joined, and its paths wind the most.
test "plans agree with a plain model, from empty rooms to mazes" {
  var rng = random.new(each(0..6))
  (height, width) = (each(1, 40), each(1, 63, 64, 65, 150, 256))
  layout = random_layout(edit rng, height, width, percent_blocked: each(0, 2, 25, 38, 42, 60))
  cells = layout.plan().map(plan => {
    List.filled_by(plan.height, r => List.filled_by(plan.width, c => plan.is_set(r, c)))
  })

  expect cells == model_plan(layout)
}

// Returns the room at another scale and in another turn, with some floor and furniture added.
fn disguised(edit rng: random.Rng, layout: Layout) -> Layout {
  var other = enlarged(layout, 1 + rng.below(4))
  for _ in 0..rng.below(4) {
    other = quarter_turned(widened(other, rng.below(2 + other.grid[0].size / 12)))
  }

  if rng.below(2) == 0 { other = mirrored(other) }
  percent = rng.below(12)
  painted(other, 'C', (_, _) => rng.below(100) < percent)
}

type Length = Int where 1 <= it <= 50

test "likeness agrees with a plain model, both ways and in any turn" (
  height: Length,
  width: Length,
  seed: u32,
) {
  set_time_limit(120s)
  var rng = random.new(seed)
  room = random_layout(edit rng, height, width)
  for other in [disguised(edit rng, room), random_layout(edit rng, width, height + 1)] {
    expected = model_likeness(room, other)
    for turned in [room, mirrored(room), quarter_turned(room)] {
      expect likeness_of(turned, other) == expected and likeness_of(other, turned) == expected
    }
  }
}
