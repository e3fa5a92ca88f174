// The report on which kinds of room a collection has, and which it lacks.
import ./scene { Kind }

pub data KindCount { kind: Kind, scenes: Int }
pub data Coverage { kinds: List<KindCount>, missing_kinds: List<Kind> }

// Takes a function that counts the collection's scenes of a kind.
pub inline fn Coverage.of(count: fn(Kind) -> Int) -> Coverage {
  claim every kind: Kind { result.reports(kind, count(kind)) }

  var coverage = Coverage { kinds: [], missing_kinds: [] }
  for done, kind in Kind.all {
    invariant every each: Kind {
      coverage.missing_kinds.has(each) == (Kind.all[..done].has(each) and count(each) == 0)
    }

    invariant every entry: KindCount {
      coverage.kinds.has(entry)
        == (Kind.all[..done].has(entry.kind)
          and entry.scenes != 0
          and entry.scenes == count(entry.kind))
    }

    scenes = count(kind)
    if scenes == 0 {
      coverage.missing_kinds.push(kind)
    } else {
      coverage.kinds.push(KindCount { kind, scenes })
    }
  }

  coverage
}

// It calls this kind missing if there are no such scenes, and otherwise gives their number.
pub spec fn Coverage.reports(self, kind: Kind, scenes: Int) -> Bool {
  opaque
  @missing_kinds.has(kind) == (scenes == 0) and every entry: KindCount {
    if entry.kind == kind {
      @kinds.has(entry) == (scenes != 0 and entry.scenes == scenes)
    }
  }
}
