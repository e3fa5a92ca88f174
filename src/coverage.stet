// The report on which kinds of room a collection has, and which it lacks.
import ./scene { Kind }

pub data KindCount { kind: Kind, scenes: Int }
pub data Coverage { kinds: List<KindCount>, missing_kinds: List<Kind> }

// Takes the kind of each scene in the collection.
pub fn Coverage.of(present: [Kind]) -> Coverage {
  claim every kind: Kind { result.missing_kinds.has(kind) == not present.has(kind) }

  Coverage {
    kinds: Kind.all
      .filter(kind => present.has(kind))
      .map(kind => KindCount { kind, scenes: present.count(it => it == kind) }),
    missing_kinds: Kind.all.filter(kind => not present.has(kind)),
  }
}
