// A slow, plain search of every regular layout, for what the best one gives up. It shares no code
// with the package, and chooses a formula for one digit of a factor's value at a time.

import nestrand { Design }
import ./model { Subset, has, levels_of, matters, with_parents }

// The degrees of freedom that are confounded, for each number of factors from 0 up. The lesser of
// two is the better.
pub type Loss = List<Int>

// The same for those that are constant, then the number of aliases, and then the loss.
pub type Score = List<Int>

// A digit, whose base is a prime, of a position at a level or of a factor's value.
data Digit { owner: Int, prime: Int }

// A multiple of each digit of a position.
type Formula = List<Int>

// One degree of freedom of the interaction of some factors.
data Contrast { factors: Subset, formula: Formula }

type Search {
  places: List<Digit>,
  // For each subset of the levels, those and all that enclose them.
  kinds: List<Subset>,
  // For each subset of the factors, the levels that their interaction calls for.
  needs: List<Subset>,
  // For each subset of the factors, whether their interaction has to be kept.
  vital: List<Bool>,
  factor_count: Int,
  fraction: Int,
  least: Score? = none,
}

pub fn least_loss(request: Design) -> Loss? {
  score = try least_score(request)
  copy score[request.factors.size + 2..]
}

pub fn least_score(request: Design) -> Score? {
  places = digits_of(request.levels.map(level => level.count))
  var varying: Subset = 0, needs: List<Subset> = [0]
  for place in places { varying = varying | (1 << place.owner) }
  for factor in request.factors {
    needs += needs.map(need => need | (levels_of(request, factor) & varying))
  }

  kinds = List.filled_by(1 << request.levels.size, it => with_parents(request, it) & varying)
  vital = List.filled_by(needs.size, factors => matters(request, factors))
  var search = Search {
    places,
    kinds,
    needs,
    vital,
    factor_count: request.factors.size,
    fraction: request.fraction,
  }

  // The order doesn't change the answer, and this one meets dead ends soonest.
  digits = digits_of(request.factors.map(factor => factor.values.size))
    .sorted_by(digit => needs[1 << digit.owner].count_ones())
  mean = Contrast { factors: 0, formula: List.filled(places.size, 0) }
  search.choose(digits, [mean], List.filled(2 * request.factors.size + 3, 0))
  search.least
}

fn digits_of(counts: [Int]) -> List<Digit> {
  var digits = List<Digit>()
  for owner, count in counts {
    var rest = count
    for prime in 2..=count {
      while rest % prime == 0 {
        digits.push(Digit { owner, prime })
        rest /= prime
      }
    }
  }

  digits
}

// No part of a score can fall as digits are added, so a bad start is dropped.
fn Search.choose(edit self, digits: [Digit], contrasts: [Contrast], score: Score) {
  if @least is some(least) and score >= least { return }

  // One in n of the combinations is run if n contrasts, counting the mean, are constant.
  constant = score[..@factor_count + 1].sum() + 1
  var most = constant
  for digit in digits { most *= digit.prime }
  if @fraction % constant != 0 or most % @fraction != 0 { return }

  digit = digits.first() else {
    @least = score
    return
  }

  for formula in @formulas(digit, contrasts) {
    is_taken = contrasts.any(it => it.formula == formula)
    if is_taken and constant == @fraction { continue }

    var added = List<Contrast>(), larger = copy score, is_kept = true
    for contrast in contrasts {
      for times in 1..digit.prime {
        product = Contrast {
          factors: contrast.factors | (1 << digit.owner),
          formula: List.filled_by(formula.size, at => {
            (contrast.formula[at] + times * formula[at]) % @places[at].prime
          }),
        }

        stratum = @stratum_of(product.formula)
        if stratum == 0 { larger[product.factors.count_ones()] += 1 }
        if stratum != @needs[product.factors] {
          larger[@factor_count + 2 + product.factors.count_ones()] += 1
          if @vital[product.factors] { is_kept = false }
        }

        added.push(product)
      }
    }

    if not is_kept { continue }
    all = contrasts + added
    if is_taken or constant > 1 { larger[@factor_count + 1] = @alias_count(all) else continue }
    @choose(digits[1..], all, larger)
  }
}

// It's none if two effects that matter are mixed up.
fn Search.alias_count(self, contrasts: [Contrast]) -> Int? {
  var owners = Map<Formula, Subset>(), aliases = Set<(Subset, Subset)>()
  for contrast in contrasts {
    if not @vital[contrast.factors] { continue }
    if owners.put(contrast.formula, contrast.factors) is not none { return none }
  }

  for contrast in contrasts {
    if contrast.factors.count_ones() != 2 or @vital[contrast.factors] { continue }
    if owners.get(contrast.formula) is some(owner) { aliases.add((owner, contrast.factors)) }
  }

  aliases.size
}

fn Search.stratum_of(self, formula: Formula) -> Subset {
  var levels: Subset = 0
  for at, multiple in formula {
    if multiple != 0 { levels = levels | (1 << @places[at].owner) }
  }

  @kinds[levels]
}

// Lists the formulas over a factor's own levels, up to the numbering of units. Any formula that
// reads a digit which no other has read could, by renumbering that level's units, read the first
// such digit there and nothing else at that level or those around it.
fn Search.formulas(self, digit: Digit, contrasts: [Contrast]) -> List<Formula> {
  // Each of these has the levels that it's finished with.
  var formulas: List<(Formula, Subset)> = [(contrasts[0].formula, 0)]
  for level in reverse 0..@kinds.size.trailing_zeros() {
    if not has(@needs[1 << digit.owner], level) { continue }
    here = List
      .filled_by(@places.size, at => at)
      .filter(at => @places[at] == Digit { owner: level, prime: digit.prime })
    unread = here.first_where(at => contrasts.all(it => it.formula[at] == 0))

    formulas = formulas.flat_map(((start, finished)) => {
      var options: List<(Formula, Subset)> = [(start, finished)]
      if has(finished, level) { return options }
      for at in here.filter(other => other < (unread else @places.size)) {
        options = options.flat_map(((formula, _)) => {
          List.filled_by(digit.prime, times => (with_multiple(formula, at, times), finished))
        })
      }

      if unread is some(at) {
        options.push((with_multiple(start, at, 1), finished | @kinds[1 << level]))
      }

      options
    })
  }

  formulas.reversed().map(it => it.0)
}

fn with_multiple(take formula: Formula, at: Int, times: Int) -> Formula {
  formula[at] = times
  formula
}
