// A slow, plain search for whether a design has any regular layout at all. It shares no code with
// the package. regular.tests is the one that looks for the best.

import nestrand { Design, Run }
import ./model { Subset, is_inside, larger_kinds, levels_of }

// A regular layout gives each digit of a value as a sum of multiples of the digits of a position,
// modulo a prime. A Formula has the multiple of each of those digits.
type Formula = List<Int>

// The formulas that a factor may use, and how many digits its values have.
data Need { allowed: List<Formula>, digits: Int }

fn digit_count(n: Int, prime: Int) -> Int {
  var digits = 0, rest = n
  while rest % prime == 0 {
    digits += 1
    rest /= prime
  }

  digits
}

// Tries every formula for every digit, with none of the package's shortcuts.
pub fn has_regular_layout(request: Design, runs: [Run], prime: Int) -> Bool {
  var owners = List<Int>(), formulas: List<Formula> = [[]]
  for at, each_level in request.levels {
    for _ in 0..digit_count(each_level.count, prime) {
      owners.push(at)
      formulas = formulas.flat_map(start => List.filled_by(prime, multiple => start + [multiple]))
    }
  }

  needs = request.factors.map(each_factor => {
    own = levels_of(request, each_factor)
    larger = larger_kinds(request, runs, own)

    // A formula is constant in the units whose digits it reads, and even in any others.
    allowed = formulas.filter(formula => {
      var levels: Subset = 0
      for at, multiple in formula {
        if multiple != 0 { levels = levels | (1 << owners[at]) }
      }

      is_inside(levels, own) and larger.all(kind => not is_inside(levels, kind))
    })

    Need { allowed, digits: digit_count(each_factor.values.size, prime) }
  })

  // The order doesn't change the answer, and this one meets dead ends soonest.
  zero: Span = [formulas[0]]
  var tried = Set<(Span, Span)>()
  can_choose(needs.sorted_by(need => need.allowed.size), prime, zero, zero, edit tried)
}

// Every formula that can be made from some chosen ones, in order. The first is all zeros.
type Span = List<Formula>

// Whether independent formulas are left for the first factor's other digits, and for later factors.
// `taken` spans the formulas chosen so far, and `own` those of the first factor.
fn can_choose(
  needs: [Need],
  prime: Int,
  taken: Span,
  own: Span,
  edit tried: Set<(Span, Span)>,
) -> Bool {
  need = needs.first() else return true
  if own.size == prime.pow(need.digits) {
    return can_choose(needs[1..], prime, taken, [own[0]], edit tried)
  }

  if not tried.add((taken, own)) { return false }
  need.allowed.any(formula => {
    if taken.has(formula) { return false }
    next = spanned(own, formula, prime)
    next[1..].all(each_formula => need.allowed.has(each_formula))
      and can_choose(needs, prime, spanned(taken, formula, prime), next, edit tried)
  })
}

fn spanned(span: Span, added: Formula, prime: Int) -> Span {
  sums = span.flat_map(formula => {
    List.filled_by(prime, times => {
      List.filled_by(added.size, at => (formula[at] + times * added[at]) % prime)
    })
  })

  sums.sorted()
}
