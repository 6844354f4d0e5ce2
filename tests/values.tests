// Whoever works from a sheet has to be able to tell its headings apart, and a factor's values.

import csv
import nestrand { Design, Factor, Plan, Problem }
import random
import ./helpers { design, factor, level, refusal_of }

fn with_values(values: [Text]) -> Design {
  grain = Factor { name: "grain", values, applied_to: ["pot"] }
  design([level("pot", 2 * values.size)], [grain], 2)
}

test "a blank value is refused" {
  expect refusal_of(with_values(["rye", each(" ", "", "\u{200b}")])) == "grain has a blank value"
}

test "so are two that differ only by white space at their ends" {
  expect refusal_of(with_values(["rye", "rye "]))
    == `grain has the values "rye" and "rye ", which differ only by white space at their ends`
}

test "other values are written exactly as they're given" {
  values: List<Text> = each(["rye", "Rye"], ["rye ", "spelt"])
  runs = Plan.new(with_values(values)).randomize(1).runs
  expect runs.map(run => run.values[0]).sorted() == (values + values).sorted()
}

test "a value or a name with nothing to see is blank" {
  unseen = each("\u{200e}", "\u{200f}", "\u{61c}", "\u{ad}", "\u{202a}\u{202c}")
  expect Plan.new(with_values(["a", unseen])) fails :blank_value("grain")
  expect Plan.new(design([level("pot", 4)], [factor(unseen, 2, "pot")], 2)) fails :blank_name
}

test "two values that look the same are refused" {
  (first, second) = each(
    ("rye", "rye\u{200e}"),
    ("rye", "\u{feff}rye"),
    ("\u{e9}", "e\u{301}"),
    ("a b", "a\u{a0}b"),
    ("a\tb", "a\nb"),
  )

  expect Plan.new(with_values([first, second])) fails Problem.lookalike_values(
    "grain",
    first,
    second,
  )
}

test "the reason shows where they differ" {
  (first, second, shown) = each(
    ("rye", "rye\u{200e}", `"rye" and "rye<U+200E>"`),
    ("caf\u{e9}", "cafe\u{301}", `"café" and "cafe<U+0301>"`),
    ("ржаной", "ржанои\u{306}", `"ржаной" and "ржано<U+0438><U+0306>"`),
    ("a b", "a\u{a0}b", `"a b" and "a<U+00A0>b"`),
    ("a\tb", "a\nb", `"a<U+0009>b" and "a<U+000A>b"`),
  )

  expect refusal_of(with_values([first, second]))
    == "grain has the values {shown}, which look the same"
  expect "{Problem.lookalike_names(first, second)}" == "the names {shown} look the same"
}

test "two that merely resemble each other are accepted, and are exact in the CSV" {
  (first, second) =
    each(("rye", "Rye"), ("rye", "r ye"), ("m2", "m²"), ("a", "\u{430}"), ("rye\u{200e}", "spelt"))

  rows = csv.rows(Plan.new(with_values([first, second])).randomize(1).csv(), ',')
  expect Set.of(rows[1..].map(row => row[2])) == Set.of(["{first}", "{second}"])
}

const words: List<Text> = ["", "rye", "Rye", "r ye", "r  ye", "spelt", "épeautre", "+"]
const spaces: List<Text> = ["", "", " ", "  ", "\t", "\r\n", "\u{a0}", "\u{2003} ", "\u{3000}"]

fn pick(options: [Text], edit rng: random.Rng) -> Text { options[rng.below(options.size)] }

test "values are accepted exactly if each shows a word of its own" (seed: Int) {
  var rng = random.new(seed)
  seen = List.filled_by(rng.between(2, 4), _ => pick(words, edit rng))
  values = seen.map(word => "{pick(spaces, edit rng)}{word}{pick(spaces, edit rng)}")
  if seen.has("") or Set.of(seen).size < seen.size {
    expect refusal_of(with_values(values)).starts_with("grain has ")
  } else {
    expect Set.of(Plan.new(with_values(values)).randomize(seed).runs.map(run => run.values[0]))
      == Set.of(values)
  }
}

test "two names that differ only by white space at their ends are refused too" {
  name = each("pot", "grain", "run order")
  space = each(spaces.filter(it => not it.is_empty()))
  padded = each("{name}{space}", "{space}{name}")
  request = design([level("pot", 4)], [factor("grain", 2, "pot"), factor(padded, 2, "pot")], 1)
  expect Plan.new(request) fails Problem.lookalike_names(name, padded)
}

test "the reason shows both names" {
  expect "{Problem.lookalike_names("A", "A ")}"
    == `the names "A" and "A " differ only by white space at their ends`
}

test "other names are written exactly as they're given" {
  request = design([level("pot", 4)], [factor("Pot", 2, "pot"), factor(" grain ", 2, "pot")], 1)
  expect Plan.new(request).randomize(1).factors == ["Pot", " grain "]
}
