// Whoever works from a sheet has to be able to tell its headings apart, and a factor's values. So
// those that are blank, repeated, look-alikes or reserved are refused, and no others.

import csv
import nestrand { Design, Factor, Plan, Problem }
import random
import unicode
import ./helpers { baking, design, factor, is_accepted, level, listing, on_pots, refusal_of }

fn with_values(values: [Text]) -> Design {
  grain = Factor { name: "grain", values, applied_to: ["pot"] }
  design([level("pot", 2 * values.size)], [grain], 2)
}

// Blank names and values.

test "a blank value is refused" {
  expect refusal_of(with_values(["rye", each(" ", "", "\u{200b}")])) == "grain has a blank value"
}

test "a blank name is refused, for a level or a factor" {
  expect Plan.new(design([level(" ", 2)], [], 2)) fails :blank_name
  expect refusal_of(Design { ..baking(6), factors: [factor("", 2, "oven")] }) == "a name is blank"
}

test "a value or a name with nothing to see is blank" {
  unseen = each("\u{200e}", "\u{200f}", "\u{61c}", "\u{ad}", "\u{202a}\u{202c}")
  expect Plan.new(with_values(["a", unseen])) fails :blank_value("grain")
  expect Plan.new(design([level("pot", 4)], [factor(unseen, 2, "pot")], 2)) fails :blank_name
}

// Repeats and look-alikes.

test "a factor can't have the same value twice" {
  heat = Factor { name: "heat", values: ["a", "a"], applied_to: ["oven"] }
  expect refusal_of(Design { ..baking(6), factors: [heat] }) == "heat has the value a twice"
}

test "a level's name can't be used again, for a level or a factor" {
  expect Plan.new(design([level("oven", 2), level("oven", 3)], [], 6)) fails :duplicate_name("oven")
  expect refusal_of(Design { ..baking(6), factors: [factor("oven", 2, "oven")] })
    == "the name oven is already in use"
}

test "two values that differ only by white space at their ends are refused" {
  expect refusal_of(with_values(["rye", "rye "]))
    == `grain has the values "rye" and "rye ", which differ only by white space at their ends`
}

test "two values that look the same are refused" {
  (first, second) = each(
    ("rye", "rye\u{200e}"),
    ("rye", "\u{feff}rye"),
    ("\u{e9}", "e\u{301}"),
    ("a b", "a\u{a0}b"),
    ("a\tb", "a\nb"),
  )

  expect Plan.new(with_values([first, second])) fails Problem.lookalike_values(
    "grain",
    first,
    second,
  )
}

test "the reason for refusing look-alikes shows where they differ" {
  (first, second, shown) = each(
    ("rye", "rye\u{200e}", `"rye" and "rye<U+200E>"`),
    ("caf\u{e9}", "cafe\u{301}", `"café" and "cafe<U+0301>"`),
    ("ржаной", "ржанои\u{306}", `"ржаной" and "ржано<U+0438><U+0306>"`),
    ("a b", "a\u{a0}b", `"a b" and "a<U+00A0>b"`),
    ("a\tb", "a\nb", `"a<U+0009>b" and "a<U+000A>b"`),
  )

  expect refusal_of(with_values([first, second]))
    == "grain has the values {shown}, which look the same"
  expect "{Problem.lookalike_names(first, second)}" == "the names {shown} look the same"
}

const words: List<Text> = ["", "rye", "Rye", "r ye", "r  ye", "spelt", "épeautre", "+"]
const spaces: List<Text> = ["", "", " ", "  ", "\t", "\r\n", "\u{a0}", "\u{2003} ", "\u{3000}"]

test "two names that differ only by white space at their ends are refused" {
  name = each("pot", "grain", "run order")
  space = each(spaces.filter(it => not it.is_empty()))
  padded = each("{name}{space}", "{space}{name}")
  request = design([level("pot", 4)], [factor("grain", 2, "pot"), factor(padded, 2, "pot")], 1)
  expect Plan.new(request) fails Problem.lookalike_names(name, padded)
}

test "look-alike names are refused in a fraction" {
  var padded = listing(on_pots(8, "A B C D"), "", 2)
  padded.factors[3].name = "A "
  expect Plan.new(padded) fails :lookalike_names("A", "A ")
}

test "the reason for refusing a padded name shows both names" {
  expect "{Problem.lookalike_names("A", "A ")}"
    == `the names "A" and "A " differ only by white space at their ends`
}

test "the ohm sign and a capital omega are look-alikes" {
  expect Plan.new(with_values(["\u{2126}", "\u{3a9}"])) fails :lookalike_values(
    "grain",
    "\u{2126}",
    "\u{3a9}",
  )
}

test "a reference to a name has to be exact" {
  levels = [level("oven ", 2), level("tray", 2, "oven")]
  expect Plan.new(design(levels, [], 4)) fails :unknown_parent("tray", "oven")

  feed = Factor { name: "feed", values: ["a", "b"], applied_to: ["pot "] }
  expect Plan.new(design([level("pot", 4)], [feed], 2)) fails :unknown_level("feed", "pot ")

  request = Design { ..on_pots(4, "A B"), interactions: [["A", "B "]] }
  expect Plan.new(request) fails :unknown_factor(["A", "B "], "B ")
}

// Reserved names.

test "a level can't be called run order" {
  expect Plan.new(design([level("run order", 2)], [], 2)) fails :duplicate_name("run order")
}

// Four pots, where the name goes to a factor or to the level.
fn pots_naming(name: Str, is_level: Bool) -> Design {
  (pot, feed) = if is_level { (name, "feed") } else { ("pot", name) }
  design([level(pot, 4)], [Factor { name: feed, values: ["a", "b"], applied_to: [pot] }], 2)
}

test "a factor or a level can't be called error or total" {
  (name, is_level) = (each("error", "total"), each(false, true))
  expect Plan.new(pots_naming(name, is_level)) fails Problem.duplicate_name(name)
  expect Plan.new(pots_naming("{name} ", is_level)) fails Problem.lookalike_names(name, "{name} ")
  expect Plan.new(pots_naming(each("Error", "error rate"), is_level)) succeeds
}

// The labels of the lines in a report's first table, below its headings.
fn labels(plan: Plan) -> List<Text> {
  report = plan.report()
  report.cut_text("\n\n").0.lines()[1..].map(line => "{line.trim().cut_text("  ").0}")
}

test "no level or factor can look like a line that the report adds" {
  plan = Plan.new(each(baking(4), listing(baking(4), "")))
  own = plan.strata.flat_map(stratum => [stratum.name] + stratum.effects.map(it => it.name()))
  added = labels(plan).filter(label => not own.has(label))
  expect not added.is_empty()

  is_level = each(false, true)
  for label in added {
    for name in [label, " {label}", "{label}\u{200e}"] {
      expect Plan.new(pots_naming(name, is_level)) fails :duplicate_name(_) | :lookalike_names(_, _)
    }
  }
}

// What's accepted.

test "accepted values are written exactly as they're given" {
  values: List<Text> = each(["rye", "Rye"], ["rye ", "spelt"])
  runs = Plan.new(with_values(values)).randomize(1).runs
  expect runs.map(run => run.values[0]).sorted() == (values + values).sorted()
}

test "accepted names are written exactly as they're given" {
  request = design([level("pot", 4)], [factor("Pot", 2, "pot"), factor(" grain ", 2, "pot")], 1)
  expect Plan.new(request).randomize(1).factors == ["Pot", " grain "]
}

test "two values that merely resemble each other are accepted, and are exact in the CSV" {
  (first, second) =
    each(("rye", "Rye"), ("rye", "r ye"), ("m2", "m²"), ("a", "\u{430}"), ("rye\u{200e}", "spelt"))

  rows = csv.rows(Plan.new(with_values([first, second])).randomize(1).csv(), ',')
  expect Set.of(rows[1..].map(row => row[2])) == Set.of(["{first}", "{second}"])
}

test "the blank Braille pattern is accepted as a value" {
  expect Plan.new(with_values(["\u{2800}", "a"])) succeeds
}

test "a value may be a reserved word, a name or another factor's value" {
  factors = [
    Factor { name: "flour", values: ["error", "total"], applied_to: ["pot"] },
    Factor { name: "salt", values: ["error", "pot"], applied_to: ["pot"] },
  ]

  expect Plan.new(design([level("pot", 4)], factors, 1)) succeeds
}

// Random mixes of characters.

fn pick(options: [Text], edit rng: random.Rng) -> Text { options[rng.below(options.size)] }

test "values are accepted exactly if each shows a word of its own" (seed: Int) {
  var rng = random.new(seed)
  seen = List.filled_by(rng.between(2, 4), _ => pick(words, edit rng))
  values = seen.map(word => "{pick(spaces, edit rng)}{word}{pick(spaces, edit rng)}")
  if seen.has("") or Set.of(seen).size < seen.size {
    expect refusal_of(with_values(values)).starts_with("grain has ")
  } else {
    expect Set.of(Plan.new(with_values(values)).randomize(seed).runs.map(run => run.values[0]))
      == Set.of(values)
  }
}

// Some text, what a reader takes it for, and what a reader sees of it in a table.
data Piece { text: Text, meant: Text, printed: Text }

const pieces: List<Piece> = [
  ("e", "e", "e"),
  ("E", "E", "E"),
  ("\u{435}", "Cyrillic e", "Cyrillic e"),
  ("\u{e9}", "é", "é"),
  ("e\u{301}", "é", "é"),
  ("e\u{34f}\u{301}", "é", "é"),
  ("e\u{323}\u{302}", "ệ", "ệ"),
  ("e\u{302}\u{323}", "ệ", "ệ"),
  (" ", " ", " "),
  ("\u{a0}", " ", " "),
  ("\t", " ", "?"),
  ("\n", " ", "?"),
  ("\u{2028}", " ", "?"),
  ("\u{200e}", "", ""),
  ("\u{feff}", "", ""),
  ("\u{3164}", "", ""),
  ("\u{202a}", "", "?"),
  ("\u{1}", "1", "?"),
  ("\u{1b}", "2", "?"),
  ("\u{fffd}", "?", "?"),
].map(((text, meant, printed)) => Piece { text, meant, printed })

fn random_piece(edit rng: random.Rng) -> Piece { pieces[rng.below(pieces.size)] }

fn joined(parts: [Piece]) -> Piece {
  Piece {
    text: parts.map(it => it.text).join(""),
    meant: parts.map(it => it.meant).join("").trim(),
    printed: parts.map(it => it.printed).join("").trim(),
  }
}

// Two texts that are one or two edits apart.
fn random_pair(edit rng: random.Rng) -> (Piece, Piece) {
  first = List.filled_by(rng.between(1, 4), _ => random_piece(edit rng))
  var second = copy first
  for _ in 0..rng.between(1, 2) {
    if rng.chance(0.5) {
      second[rng.below(second.size)] = random_piece(edit rng)
    } else {
      second.insert(rng.below(second.size + 1), random_piece(edit rng))
    }
  }

  (joined(first), joined(second))
}

fn are_clear(a: Piece, b: Piece) -> Bool {
  a.meant != "" and b.meant != "" and a.meant != b.meant and a.printed != b.printed
}

fn as_values(a: Str, b: Str) -> Design {
  design([level("pot", 2)], [Factor { name: "flour", values: [a, b], applied_to: ["pot"] }], 1)
}

fn as_names(a: Str, b: Str) -> Design {
  design([level("pot", 2), level(a, 1)], [factor(b, 2, "pot")], 1)
}

test "two values or names are accepted exactly if each shows, and shows a difference" (seed: Int) {
  var rng = random.new(seed)
  for _ in 0..20 {
    (a, b) = random_pair(edit rng)
    expect is_accepted(as_values(a.text, b.text)) == are_clear(a, b)
    expect is_accepted(as_names(a.text, b.text)) == are_clear(a, b)
  }
}

test "no accepted value prints as an empty cell, or as another does" (seed: Int) {
  var rng = random.new(seed)
  for _ in 0..20 {
    (a, b) = random_pair(edit rng)
    plan = Plan.new(as_values(a.text, b.text)) catch _ { continue }
    sheet = plan.randomize(seed)
    cells = sheet.table().lines()[1..].map(line => unicode.trim(line["run order  pot".size..]))
    expect cells.size == 2 and not cells.has("") and cells[0] != cells[1]
    expect Set.of(sheet.runs.map(run => run.values[0])) == Set.of([a.text, b.text])
  }
}

test "a reason writes two look-alikes so that they can be told apart" (seed: Int) {
  var rng = random.new(seed)
  for _ in 0..20 {
    (a, b) = random_pair(edit rng)
    if a.text == b.text or a.meant == "" or b.meant == "" or are_clear(a, b) { continue }

    reason = refusal_of(as_values(a.text, b.text))
    [_, first, _, second, _] = reason.split('"').list() else panic("it quotes both")
    expect unicode.nfc(first) != unicode.nfc(second)
    expect reason.char_list()
      .all(c => unicode.is_printable(c) and not unicode.is_default_ignorable(c))
  }
}

test "no invisible character or kind of space sets a value apart" {
  set_time_limit(120s)
  for code in 0..=0x10ffff {
    c = Char.of(u32(code)) else continue
    if not c.is_space() and not unicode.is_default_ignorable(c) { continue }

    plain = if c.is_space() { "a b" } else { "ab" }
    expect Plan.new(as_values("a", "{c}")) fails :blank_value("flour")
    expect Plan.new(as_values(plain, "a{c}b ")) fails :lookalike_values("flour", _, _)
  }
}
