// How alike two plans are, however one of them is rotated, mirrored or enlarged.
part symmetry, ways

import ./bitmap { Bitmap, Corner, Scale, Tally, max_scale, tally }
import ./plan { Plan }
import ./turn { Turn, all_turns }

pub type Likeness = Int where 0 <= it <= 100

const all_corners: List<Corner> =
  List.filled_by(4, i => Corner { is_bottom: i % 2 == 1, is_right: i >= 2 })

// A plan in each of its turns, at each scale, ready to be compared with many others.
pub type Stencil { pub readonly plan: Plan, turns_by_scale: List<List<Bitmap>> }
  claim @turns_by_scale.size == max_scale
  claim every i in 0..max_scale { are_turns(@turns_by_scale[i], @plan, i + 1) }

pub fn Stencil.of(plan: Plan) -> Stencil {
  claim never panics
  claim terminates
  claim identical(result.plan, plan)

  turns = all_turns.map(turn => plan.turned(turn))
  Stencil {
    plan,
    turns_by_scale: List.filled_by(max_scale, i => turns.map(turned => turned.enlarged(i + 1))),
  }
}

// Returns the best score of all the ways to lay the stencil's plan on the other.
pub fn Stencil.likeness(self, other: Plan) -> Likeness {
  claim never panics
  claim terminates
  claim result == between(@plan, other)

  as_drawn = @turns_by_scale[0]
  var best = best_score(as_drawn, other)
  proof turns_are_tried(as_drawn, @plan, other, 1, 1, other, best)
  for scale in 2..max_scale + 1 {
    invariant is_best_up_to(@plan, other, scale - 1, best)

    ours_enlarged = best_score(@turns_by_scale[scale - 1], other)
    theirs_enlarged = best_score_enlarged(as_drawn, other, scale)
    proof turns_are_tried(@turns_by_scale[scale - 1], @plan, other, scale, 1, other, ours_enlarged)
    proof turns_are_tried(as_drawn, @plan, other, 1, scale, other.enlarged(scale), theirs_enlarged)
    best = max(best, max(ours_enlarged, theirs_enlarged))
  }

  best
}

fn best_score_enlarged(turns: [Bitmap], other: Plan, scale: Scale) -> Likeness {
  claim is_best_of(turns, other.enlarged(scale), result)

  // Enlarging takes longer than comparing, so skip it when no way would count.
  if not turns.any(turned => is_near_size(turned, other.height * scale, other.width * scale)) {
    return 0
  }

  best_score(turns, other.enlarged(scale))
}

fn best_score(turns: [Bitmap], other: Bitmap) -> Likeness {
  claim is_best_of(turns, other, result)

  turns.map(turned => best_corner(turned, other)).max() else 0
}

fn best_corner(a: Bitmap, b: Bitmap) -> Likeness {
  claim every corner: Corner { corner_score(a, b, corner) <= result }
  claim any corner: Corner { corner_score(a, b, corner) == result }

  all_corners.map(corner => score_at(a, b, corner)).max() else panic("there are four corners")
}

// A way that doesn't count scores 0.
fn score_at(a: Bitmap, b: Bitmap, corner: Corner) -> Likeness {
  claim result == corner_score(a, b, corner)

  if not is_near_size(a, b.height, b.width) { return 0 }
  Tally { both, neither, one } = tally(a, b, corner)
  same = min(both, neither)
  if one == 0 { 100 } else { 100 * same / (same + one) }
}

fn is_near_size(a: Bitmap, height: Int, width: Int) -> Bool {
  is_within_a_tenth(a.height, height) and is_within_a_tenth(a.width, width)
}

fn is_within_a_tenth(a: Int, b: Int) -> Bool { 10 * (a - b).abs() <= max(a, b) }
