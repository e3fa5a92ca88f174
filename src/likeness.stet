// How alike two plans are, however one of them is rotated, mirrored or enlarged.
import ./bitmap { Bitmap, Corner, Scale, Tally, max_scale, tally }
import ./copies { all_turns }
import ./plan { Plan }

pub type Likeness = Int where 0 <= it <= 100

const all_corners: List<Corner> =
  List.filled_by(4, i => Corner { is_bottom: i % 2 == 1, is_right: i >= 2 })

// A plan in each of its turns, at each scale, ready to be compared with many others.
pub type Stencil { turns_by_scale: List<List<Bitmap>> }

pub fn Stencil.of(plan: Plan) -> Stencil {
  turns = all_turns.map(turn => plan.turned(turn))
  Stencil {
    turns_by_scale: List.filled_by(max_scale, i => turns.map(turned => turned.enlarged(i + 1))),
  }
}

// Returns the best score of all the ways to lay the stencil's plan on the other.
pub fn Stencil.likeness(self, other: Plan) -> Likeness {
  as_drawn = @turns_by_scale[0]
  var best = best_score(as_drawn, other)
  for scale in 2..=max_scale {
    best = max(best, best_score(@turns_by_scale[scale - 1], other))
    best = max(best, best_score_enlarged(as_drawn, other, scale))
  }

  best
}

fn best_score_enlarged(turns: [Bitmap], other: Plan, scale: Scale) -> Likeness {
  // Enlarging takes longer than comparing, so skip it when no way would count.
  if not turns.any(turned => is_near_size(turned, other.height * scale, other.width * scale)) {
    return 0
  }

  best_score(turns, other.enlarged(scale))
}

fn best_score(turns: [Bitmap], other: Bitmap) -> Likeness {
  var best: Likeness = 0
  for turned in turns {
    for corner in all_corners { best = max(best, score_at(turned, other, corner)) }
  }

  best
}

// A way that doesn't count scores 0.
fn score_at(a: Bitmap, b: Bitmap, corner: Corner) -> Likeness {
  if not is_near_size(a, b.height, b.width) { return 0 }
  Tally { both, neither, one } = tally(a, b, corner)
  same = min(both, neither)
  if one == 0 { 100 } else { 100 * same / (same + one) }
}

fn is_near_size(a: Bitmap, height: Int, width: Int) -> Bool {
  is_within_a_tenth(a.height, height) and is_within_a_tenth(a.width, width)
}

fn is_within_a_tenth(a: Int, b: Int) -> Bool { 10 * (a - b).abs() <= max(a, b) }
