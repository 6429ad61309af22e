// What the search's tables mean, and why its shortcuts change no answer.
part of containment

// Two rows whose bases have the same id have the same base.
spec fn agree(a: Variation, b: Variation) -> Bool {
  a.base.id != b.base.id or identical(a.base.row, b.base.row)
}

spec fn all_agree(all: [Variation]) -> Bool {
  every a in all {
    every b in all { agree(a, b) }
  }
}

spec fn Lack.is_true(self, outer: DenseRow, inner: Variation) -> Bool {
  lacked = inner.base.row.set().difference(outer.set())
  @at_least <= lacked.size()
    and (if @exactly is some(row) { row.set() == lacked })
    and (@folded & ~inner.removed_folded == 0 or not outer.set().has_all(inner.set()))
}

// What's cached about the inner row's base is true, unless it's marked as stale.
spec fn Outer.knows(self, inner: Variation) -> Bool {
  lack = @lacks.get(inner.base.id) else return true
  lack.version != @version or lack.is_true(@bits, inner)
}

spec fn Outer.is_set_to(self, row: Variation) -> Bool {
  @bits.set() == row.set() and every inner: Variation {
    if agree(row, inner) { @knows(inner) }
  }
}

// A superset lacks nothing of the base but what's removed, so it lacks no more than that.
proof fn containment_by_lack(outer: rows.Numbers, inner: Variation) {
  spec lacked = inner.base.row.set().difference(outer)
  claim outer.has_all(inner.set())
    == (outer.has_all(inner.added.set()) and inner.removed.set().has_all(lacked))
  claim if outer.has_all(inner.set()) { lacked.size() <= inner.removed.size }
}

// The list has each position below `count` once.
spec fn is_order(positions: [u32], count: Int) -> Bool {
  opaque

  positions.size == count
    and (every i in positions { i < count })
    and (every i in 0..count {
      any position in positions { position == i }
    })
    and every b in 0..count {
      every a in 0..b { positions[a] != positions[b] }
    }
}

// Each list undoes the other.
spec fn are_inverse(a: [u32], b: [u32]) -> Bool {
  opaque

  a.size == b.size and every i in 0..a.size {
    a[i] < b.size and b[a[i]] == i and b[i] < a.size and a[b[i]] == i
  }
}

// A lane has no bit that its row's summary doesn't.
spec fn is_lane_of(tile: Tile, lane: Int, summary: u64) -> Bool {
  0 <= lane < tile_size and every bit in 0..64 {
    if has_bit(tile[bit][lane / 64], lane % 64) { has_bit(summary, bit) }
  }
}

spec fn Ranking.describes(self, place: Int, row: Variation) -> Bool {
  opaque

  @sizes.get(place) == row.size
    and @probes.get(place) is some(probe)
    and row.set().has_all(probe.set())
    and @summaries.get(place / tile_size) is some(tile)
    and is_lane_of(tile, place % tile_size, row.summary)
}

spec fn Ranking.ranks(self, all: [Variation]) -> Bool {
  is_order(@by_place, all.size)
    and @turns.size == all.size
    and are_inverse(@by_turn, @turns)
    and @sizes.sorted((a, b) => a < b)
    and every place, i in @by_place { i < all.size and @describes(place, all[i]) }
}

// Any new bit is in that lane, and is one of the summary's.
spec fn only_gains(before: Tile, after: Tile, lane: Int, summary: u64) -> Bool {
  every bit in 0..64 {
    every k in 0..8 {
      every j in 0..64 {
        if has_bit(after[bit][k], j) {
          has_bit(before[bit][k], j) or (k * 64 + j == lane and has_bit(summary, bit))
        }
      }
    }
  }
}

spec fn are_probes(all: [Variation], probes: [Word]) -> Bool {
  probes.size == all.size and every i, probe in probes { all[i].set().has_all(probe.set()) }
}

spec fn spares_subsets(ruled_out: [u64; 8], tile: Tile, summary: u64) -> Bool {
  every lane in 0..tile_size {
    if is_lane_of(tile, lane, summary) { not has_bit(ruled_out[lane / 64], lane % 64) }
  }
}

// The row at this place passes all the quick tests for being a subset of the outer one.
spec fn Ranking.fits(self, place: Int, outer: Variation, bits: DenseRow) -> Bool {
  opaque

  @sizes.get(place) is some(size)
    and size <= outer.size
    and @probes.get(place) is some(probe)
    and bits.set().has_all(probe.set())
    and @summaries.get(place / tile_size) is some(tile)
    and is_lane_of(tile, place % tile_size, outer.summary)
}

spec fn have_passed(
  ranking: Ranking,
  outer: Variation,
  bits: DenseRow,
  passed: [u32],
  from: Int,
) -> Bool {
  every place, i in ranking.by_place {
    if place >= from and ranking.fits(place, outer, bits) { passed.has(i) }
  }
}

// No quick test rules out a true subset.
proof fn subsets_pass(
  all: [Variation],
  ranking: Ranking,
  outer: Variation,
  bits: DenseRow,
  passed: [u32],
) {
  require ranking.ranks(all),
    bits.set() == outer.set(),
    have_passed(ranking, outer, bits, passed, 0)
  claim every i, inner in all {
    if outer.set().has_all(inner.set()) {
      any position in passed { position == i }
    }
  }

  prove every place, i in ranking.by_place {
    if outer.set().has_all(all[i].set()) { ranking.fits(place, outer, bits) }
  } by {
    variations.subset_is_in_summary(outer, all[i])
  }
}

// Each of these positions is a subset's, though some subsets may be missing.
spec fn are_inside(outer: Variation, all: [Variation], positions: rows.Numbers) -> Bool {
  every i: Int {
    if positions.has(i) { 0 <= i < all.size and outer.set().has_all(all[i].set()) }
  }
}

proof fn subsets_pass_up(
  outer: Variation,
  inner: Variation,
  all: [Variation],
  positions: rows.Numbers,
) {
  require outer.set().has_all(inner.set()), are_inside(inner, all, positions)
  claim are_inside(outer, all, positions)
}

spec fn are_sound(all: [Variation], subsets: [Row]) -> Bool {
  subsets.size == all.size and every i, row in all { are_inside(row, all, subsets[i].set()) }
}

// No row has a wrong subset, and those whose turns come before `end` have all of theirs.
spec fn are_known(all: [Variation], ranking: Ranking, subsets: [Row], end: Int) -> Bool {
  are_sound(all, subsets) and ranking.turns.size == all.size and every i, row in all {
    if ranking.turns[i] < end { are_subsets_of(row, all, subsets[i]) }
  }
}

// These are the subsets of the rows whose turns begin at `start`.
spec fn are_answers(all: [Variation], ranking: Ranking, start: Int, answers: [Row]) -> Bool {
  every k, found in answers {
    ranking.by_turn.get(start + k) is some(i)
      and i < all.size
      and are_subsets_of(all[i], all, found)
  }
}

proof fn answer_is_sound(all: [Variation], ranking: Ranking, start: Int, answers: [Row], i: Int) {
  require ranking.ranks(all), are_answers(all, ranking, start, answers), 0 <= i < all.size
  claim if answers.get(ranking.turns[i] - start) is some(found) {
    are_inside(all[i], all, found.set())
  }
}
