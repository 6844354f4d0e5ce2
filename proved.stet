// Rules about calls of `Plan.new`.

import ./nestrand { Design, Plan }
import ./core/counting { same_counts_same_units }
import ./core/design { Level }
import ./core/meaning { identifies, levels_named, lies_in, units_named }
import ./core/strata { df_inside }

// More trays never count as more ovens. Whatever happens to the other factors, and to the counts of
// the levels that don't pick out a factor's units, it has as many units for each value as before.
pub proof fn more_trays_are_not_more_ovens(before: Design, after: Design, at: Int) {
  require have_same_nesting(before.levels, after.levels)
  require 0 <= at < before.factors.size, after.factors.get(at) == before.factors[at]
  require every level in 0..before.levels.size {
    if identifies(before.levels, level, before.factors[at].applied_to) {
      after.levels[level].count == before.levels[level].count
    }
  }

  claim if Plan.new(before) returns first {
    if Plan.new(after) returns second {
      second.replication[at].units_per_value == first.replication[at].units_per_value
        and (second.replication[at].verdict == :one_unit_per_value)
          == (first.replication[at].verdict == :one_unit_per_value)
    }
  }

  same_units_named(before.levels, after.levels, before.factors[at].applied_to)
}

// Pooling never moves degrees of freedom between levels. Whatever two designs with the same units
// list or leave out, any level or crossing has as many in one as in the other.
pub proof fn pooling_moves_no_df(before: Design, after: Design, names: List<Text>) {
  require before.levels == after.levels

  claim if Plan.new(before) returns first {
    if Plan.new(after) returns second {
      df_inside(first.strata, levels_named(before.levels, names))
        == df_inside(second.strata, levels_named(after.levels, names))
    }
  }
}

// The default limit reaches the searches unchanged.
pub proof fn default_allows_ten_thousand_dead_ends(request: Design) {
  claim if Plan.new(request) fails :search_gave_up(limit) { limit == 10_000 }
}

spec fn have_same_nesting(a: [Level], b: [Level]) -> Bool {
  a.size == b.size
    and every at, level in a { b[at].name == level.name and b[at].within == level.within }
}

proof fn same_units_named(a: [Level], b: [Level], names: [Text]) {
  require have_same_nesting(a, b)
  require every level in 0..a.size {
    if identifies(a, level, names) { a[level].count == b[level].count }
  }

  claim units_named(a, names) == units_named(b, names)

  prove every level in 0..a.size { identifies(a, level, names) == identifies(b, level, names) } by {
    same_enclosures(a, b, level, a.size)
  }

  same_counts_same_units(a, levels_named(a, names), b, levels_named(b, names))
}

proof fn same_enclosures(a: [Level], b: [Level], outer: Int, end: Int) {
  require have_same_nesting(a, b)
  claim every inner in 0..end { lies_in(a, inner, outer) == lies_in(b, inner, outer) }

  if end > 0 { same_enclosures(a, b, outer, end - 1) }
}
