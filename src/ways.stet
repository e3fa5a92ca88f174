// The rule for likeness, a way at a time, which `Stencil.likeness` is proved to follow. None of
// this runs.
part of likeness

// The first plan is turned and enlarged, and laid on the second.
data Way { turn: Turn, our_scale: Scale, their_scale: Scale, corner: Corner }

// Only one of the two may be enlarged.
spec fn Way.is_within(self, scale: Int) -> Bool {
  min(@our_scale, @their_scale) == 1 and max(@our_scale, @their_scale) <= scale
}

spec fn Way.score(self, ours: Plan, theirs: Plan) -> Int {
  claim result >= 0  // Without a claim here, the prover can't use `between` in `State.rules`.

  corner_score(ours.turned(@turn).enlarged(@our_scale), theirs.enlarged(@their_scale), @corner)
}

spec fn corner_score(a: Bitmap, b: Bitmap, corner: Corner) -> Int {
  opaque

  claim result >= 0

  if 10 * min(a.height, b.height) < 9 * max(a.height, b.height) { return 0 }
  if 10 * min(a.width, b.width) < 9 * max(a.width, b.width) { return 0 }
  differing = overlap_count(a, b, corner, 1)
  same = min(overlap_count(a, b, corner, 2), overlap_count(a, b, corner, 0))
  if differing == 0 { 100 } else { 100 * same / (same + differing) }
}

spec fn is_best_up_to(ours: Plan, theirs: Plan, scale: Int, best: Int) -> Bool {
  (every way: Way {
    if way.is_within(scale) { way.score(ours, theirs) <= best }
  }) and (best == 0 or any way: Way { way.is_within(scale) and way.score(ours, theirs) == best })
}

pub spec fn between(ours: Plan, theirs: Plan) -> Int {
  opaque

  claim result >= 0 and is_best_up_to(ours, theirs, 4, result)

  all_turns.map(turn => best_in_turn(ours, theirs, turn)).max() else 0
}

spec fn best_in_turn(ours: Plan, theirs: Plan, turn: Turn) -> Int {
  claim every way: Way {
    if way.turn == turn and way.is_within(4) { way.score(ours, theirs) <= result }
  }

  claim any way: Way { way.is_within(4) and way.score(ours, theirs) == result }

  all_corners.map(corner => best_at_corner(ours, theirs, turn, corner)).max() else 0
}

spec fn best_at_corner(ours: Plan, theirs: Plan, turn: Turn, corner: Corner) -> Int {
  claim every way: Way {
    if way.turn == turn and way.corner == corner and way.is_within(4) {
      way.score(ours, theirs) <= result
    }
  }

  claim any way: Way { way.is_within(4) and way.score(ours, theirs) == result }

  all_scales
      .map(
        ((our_scale, their_scale)) => Way { turn, our_scale, their_scale, corner }.score(
          ours, theirs,
        )
      )
      .max()
    else 0
}

const all_scales: List<(Scale, Scale)> = [(1, 1), (2, 1), (3, 1), (4, 1), (1, 2), (1, 3), (1, 4)]

spec fn are_turns(turns: [Bitmap], plan: Plan, scale: Scale) -> Bool {
  turns.size == 8 and every i in 0..8 {
    identical(turns[i], plan.turned(all_turns[i]).enlarged(scale))
  }
}

spec fn is_best_of(turns: [Bitmap], other: Bitmap, best: Int) -> Bool {
  (every turned in turns {
    every corner: Corner { corner_score(turned, other, corner) <= best }
  })
    and (best == 0 or any turned in turns {
      any corner: Corner { corner_score(turned, other, corner) == best }
    })
}

// `lower` is their plan at its scale, which the code doesn't enlarge if that's 1.
proof fn turns_are_tried(
  turns: [Bitmap],
  ours: Plan,
  theirs: Plan,
  our_scale: Scale,
  their_scale: Scale,
  lower: Bitmap,
  best: Int,
) {
  require are_turns(turns, ours, our_scale), is_best_of(turns, lower, best)
  require identical(lower, if their_scale == 1 { theirs } else { theirs.enlarged(their_scale) })
  claim every way: Way {
    if way.our_scale == our_scale and way.their_scale == their_scale {
      way.score(ours, theirs) <= best
    }
  }

  claim best == 0 or any way: Way {
    way.our_scale == our_scale
      and way.their_scale == their_scale
      and way.score(ours, theirs) == best
  }

  prove every i: Int, corner: Corner {
    if 0 <= i < 8 {
      corner_score(turns[i], lower, corner)
        == Way { turn: all_turns[i], our_scale, their_scale, corner }.score(ours, theirs)
    }
  } by {
    turning_both_keeps_score(
      turns[i],
      lower,
      turns[i],
      theirs.enlarged(their_scale),
      no_turn,
      corner,
    )
  }
}
