// Ranks every regular fraction of a small design.
//
// A fraction is settled by which words are constant over the whole sheet. Two words are the same
// comparison in it exactly if their difference is one of those.

import ./words { WordSet, Words, blind_sets }
import ../factors { Applied, combination_count }
import ../goal { FactorSet, unlisted_pairs }

// Returns the constant words of each fraction that keeps the effects apart, in groups that are
// equally good, with the best first.
pub fn ranked_fractions(
  words: Words,
  factors: [Applied],
  kept: Set<FactorSet>,
  fraction: Int,
) -> List<List<WordSet>> {
  if fraction == 1 { return [[words.of(effect => effect.is_empty())]] }

  vital = words.of(effect => effect.is_empty() or kept.has(effect))
  mixing = words.differences(vital, vital)
  orders = List.filled_by(factors.size + 1, order => words.of(effect => effect.size == order))

  // For each effect and each alias that it could have, the words that would make it one.
  aliasing = unlisted_pairs(factors.size, kept).flat_map(pair => {
    unlisted = words.of(effect => effect == pair)
    kept.map(wanted => words.differences(words.of(effect => effect == wanted), unlisted))
  })

  // The whole sheet is like one level, with a position for each combination that's run.
  positions = combination_count(factors) / fraction
  var groups = blind_sets(words.of(_ => true), words.columns(_ => true), positions)
    .filter(constant => constant.both(mixing).count() == 1)
    .group_by(constant => {
      orders.map(order => constant.both(order).count())
        + [aliasing.count(it => constant.has_any(it))]
    })
    .into_list()

  groups.sort_by(group => group.0[..])
  groups.map(group => group.1)
}
