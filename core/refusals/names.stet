// Refuses names, and a factor's values, that can't be told apart on a sheet.

import ./looks { first_unclear }
import ./problem { Problem }
import ../design { Factor }

pub fn check_names(names: [Text]) {
  claim if succeeds { names.all_distinct(name => name) }

  unclear = first_unclear(names) else return
  match unclear {
    :blank => fail Problem.blank_name
    :repeated(name) => fail Problem.duplicate_name(name)
    :lookalike(first, second) => fail Problem.lookalike_names(first, second)
  }
}

pub fn check_values(factor: Factor) {
  unclear = first_unclear(factor.values) else return
  match unclear {
    :blank => fail Problem.blank_value(factor.name)
    :repeated(value) => fail Problem.duplicate_value(factor.name, value)
    :lookalike(first, second) => fail Problem.lookalike_values(factor.name, first, second)
  }
}
