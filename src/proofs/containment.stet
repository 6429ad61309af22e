// What the search's tables mean, and why its shortcuts change no answer.
part of containment

// Two rows whose bases have the same id have the same base.
spec fn agree(a: Variation, b: Variation) -> Bool {
  a.base.id != b.base.id or identical(a.base.row, b.base.row)
}

spec fn all_agree(all: [Variation]) -> Bool {
  every a in all {
    every b in all { agree(a, b) }
  }
}

spec fn Lack.is_true(self, outer: DenseRow, inner: Variation) -> Bool {
  lacked = inner.base.row.set().difference(outer.set()).size()
  (if @is_exact { @at_least == lacked } else { @at_least <= lacked })
    and (@folded & ~inner.removed_folded == 0 or not outer.set().has_all(inner.set()))
}

// What's cached about the inner row's base is true, unless it's marked as stale.
spec fn Outer.knows(self, inner: Variation) -> Bool {
  lack = @lacks.get(inner.base.id) else return true
  lack.version != @version or lack.is_true(@bits, inner)
}

spec fn Outer.is_set_to(self, row: Variation) -> Bool {
  @bits.set() == row.set() and every inner: Variation {
    if agree(row, inner) { @knows(inner) }
  }
}

// What's removed is part of the base, so a set that lacks as many of each lacks the same ones.
proof fn containment_by_counts(outer: rows.Numbers, inner: Variation) {
  spec of_base = inner.base.row.set().difference(outer)
  spec of_removed = inner.removed.set().difference(outer)
  claim of_removed.size() <= inner.removed.size
  claim outer.has_all(inner.set())
    == (outer.has_all(inner.added.set()) and of_base.size() == of_removed.size())

  rows.subset_size(inner.removed.set(), of_removed)
  rows.subset_size(of_base, of_removed)
}
