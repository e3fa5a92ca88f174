// The proof that likeness is the same in both directions, and however a plan is rotated or
// mirrored. Turning both plans together changes no score, so each way has a twin. None of this
// runs.
part of likeness

import ./bitmap { overlap_count }

pub proof fn is_same_both_ways(ours: Plan, theirs: Plan) {
  claim between(ours, theirs) == between(theirs, ours)

  swapping_is_no_worse(ours, theirs)
  swapping_is_no_worse(theirs, ours)  // So neither direction is the greater.
}

pub proof fn is_same_when_turned(ours: Plan, theirs: Plan, turned: Plan, turn: Turn) {
  require turned.is_turn_of(ours, turn)
  claim between(turned, theirs) == between(ours, theirs)
  claim between(theirs, turned) == between(theirs, ours)

  // Each plan is a turn of the other, so neither scores more.
  turning_is_no_better(ours, theirs, turned, turn)
  turning_is_no_better(turned, theirs, ours, undoing(turn))
  is_same_both_ways(ours, theirs)
}

proof fn swapping_is_no_worse(ours: Plan, theirs: Plan) {
  claim between(ours, theirs) <= between(theirs, ours)

  prove every way: Way {
    if way.is_within(max_scale) { way.score(ours, theirs) <= between(theirs, ours) }
  } by {
    swapped_way_is_tried(ours, theirs, way)
  }
}

proof fn swapped_way_is_tried(ours: Plan, theirs: Plan, way: Way) {
  require way.is_within(max_scale)
  claim way.score(ours, theirs) <= between(theirs, ours)

  Way { turn, our_scale, their_scale, corner } = way
  back = undoing(turn)
  enlarging_keeps_turn(ours.turned(turn), ours, back, our_scale)
  turning_both_keeps_score(
    ours.turned(turn).enlarged(our_scale),
    theirs.enlarged(their_scale),
    ours.enlarged(our_scale),
    theirs.turned(back).enlarged(their_scale),
    back,
    corner,
  )
  twin = Way {
    turn: back,
    our_scale: their_scale,
    their_scale: our_scale,
    corner: corner.turned(back),
  }

  prove twin.is_within(max_scale) and twin.score(theirs, ours) == way.score(ours, theirs)
}

proof fn turning_is_no_better(ours: Plan, theirs: Plan, turned: Plan, turn: Turn) {
  require turned.is_turn_of(ours, turn)
  claim between(turned, theirs) <= between(ours, theirs)

  prove every way: Way {
    if way.is_within(max_scale) { way.score(turned, theirs) <= between(ours, theirs) }
  } by {
    turned_way_is_tried(ours, theirs, turned, turn, way)
  }
}

proof fn turned_way_is_tried(ours: Plan, theirs: Plan, turned: Plan, turn: Turn, way: Way) {
  require turned.is_turn_of(ours, turn), way.is_within(max_scale)
  claim way.score(turned, theirs) <= between(ours, theirs)

  twin = Way { ..way, turn: one_then_other(turn, way.turn) }
  enlarging_keeps_turn(turned.turned(way.turn), ours.turned(twin.turn), no_turn, way.our_scale)
  turning_both_keeps_score(
    turned.turned(way.turn).enlarged(way.our_scale),
    theirs.enlarged(way.their_scale),
    ours.turned(twin.turn).enlarged(way.our_scale),
    theirs.enlarged(way.their_scale),
    no_turn,
    way.corner,
  )
}

const no_turn = Turn { flips_rows: false, flips_columns: false, swaps_axes: false }

spec fn undoing(turn: Turn) -> Turn {
  if not turn.swaps_axes { return turn }
  Turn { flips_rows: turn.flips_columns, flips_columns: turn.flips_rows, swaps_axes: true }
}

spec fn one_then_other(first: Turn, second: Turn) -> Turn {
  (rows, columns) = if first.swaps_axes {
    (second.flips_columns, second.flips_rows)
  } else {
    (second.flips_rows, second.flips_columns)
  }

  Turn {
    flips_rows: first.flips_rows != rows,
    flips_columns: first.flips_columns != columns,
    swaps_axes: first.swaps_axes != second.swaps_axes,
  }
}

proof fn enlarging_keeps_turn(plan: Plan, turned: Plan, turn: Turn, scale: Scale) {
  require turned.is_turn_of(plan, turn)
  claim turned.enlarged(scale).is_turn_of(plan.enlarged(scale), turn)
}

proof fn turning_both_keeps_score(
  a: Bitmap,
  b: Bitmap,
  turned_a: Bitmap,
  turned_b: Bitmap,
  turn: Turn,
  corner: Corner,
) {
  require turned_a.is_turn_of(a, turn), turned_b.is_turn_of(b, turn)
  claim corner_score(turned_a, turned_b, corner.turned(turn)) == corner_score(a, b, corner)
  claim corner_score(turned_b, turned_a, corner.turned(turn)) == corner_score(a, b, corner)

  bitmap.turning_both_keeps_count(a, b, turned_a, turned_b, turn, corner, 0)
  bitmap.turning_both_keeps_count(a, b, turned_a, turned_b, turn, corner, 1)
  bitmap.turning_both_keeps_count(a, b, turned_a, turned_b, turn, corner, 2)
}
