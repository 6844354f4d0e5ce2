// Names and values are accepted exactly if a reader can tell them apart, whatever they're made of.

import nestrand { Design, Factor, Plan }
import random
import unicode
import ./helpers { design, factor, is_accepted, level, refusal_of }

// Some text, what a reader takes it for, and what a reader sees of it in a table.
data Piece { text: Text, meant: Text, printed: Text }

const pieces: List<Piece> = [
  ("e", "e", "e"),
  ("E", "E", "E"),
  ("\u{435}", "Cyrillic e", "Cyrillic e"),
  ("\u{e9}", "é", "é"),
  ("e\u{301}", "é", "é"),
  ("e\u{34f}\u{301}", "é", "é"),
  ("e\u{323}\u{302}", "ệ", "ệ"),
  ("e\u{302}\u{323}", "ệ", "ệ"),
  (" ", " ", " "),
  ("\u{a0}", " ", " "),
  ("\t", " ", "?"),
  ("\n", " ", "?"),
  ("\u{2028}", " ", "?"),
  ("\u{200e}", "", ""),
  ("\u{feff}", "", ""),
  ("\u{3164}", "", ""),
  ("\u{202a}", "", "?"),
  ("\u{1}", "1", "?"),
  ("\u{1b}", "2", "?"),
  ("\u{fffd}", "?", "?"),
].map(((text, meant, printed)) => Piece { text, meant, printed })

fn random_piece(edit rng: random.Rng) -> Piece { pieces[rng.below(pieces.size)] }

fn joined(parts: [Piece]) -> Piece {
  Piece {
    text: parts.map(it => it.text).join(""),
    meant: parts.map(it => it.meant).join("").trim(),
    printed: parts.map(it => it.printed).join("").trim(),
  }
}

// Two texts that are one or two edits apart.
fn random_pair(edit rng: random.Rng) -> (Piece, Piece) {
  first = List.filled_by(rng.between(1, 4), _ => random_piece(edit rng))
  var second = copy first
  for _ in 0..rng.between(1, 2) {
    if rng.chance(0.5) {
      second[rng.below(second.size)] = random_piece(edit rng)
    } else {
      second.insert(rng.below(second.size + 1), random_piece(edit rng))
    }
  }

  (joined(first), joined(second))
}

fn are_clear(a: Piece, b: Piece) -> Bool {
  a.meant != "" and b.meant != "" and a.meant != b.meant and a.printed != b.printed
}

fn as_values(a: Str, b: Str) -> Design {
  design([level("pot", 2)], [Factor { name: "flour", values: [a, b], applied_to: ["pot"] }], 1)
}

fn as_names(a: Str, b: Str) -> Design {
  design([level("pot", 2), level(a, 1)], [factor(b, 2, "pot")], 1)
}

test "two values or names are accepted exactly if each shows, and shows a difference" (seed: Int) {
  var rng = random.new(seed)
  for _ in 0..20 {
    (a, b) = random_pair(edit rng)
    expect is_accepted(as_values(a.text, b.text)) == are_clear(a, b)
    expect is_accepted(as_names(a.text, b.text)) == are_clear(a, b)
  }
}

test "no accepted value prints as an empty cell, or as another does" (seed: Int) {
  var rng = random.new(seed)
  for _ in 0..20 {
    (a, b) = random_pair(edit rng)
    plan = Plan.new(as_values(a.text, b.text)) catch _ { continue }
    sheet = plan.randomize(seed)
    cells = sheet.table().lines()[1..].map(line => unicode.trim(line["run order  pot".size..]))
    expect cells.size == 2 and not cells.has("") and cells[0] != cells[1]
    expect Set.of(sheet.runs.map(run => run.values[0])) == Set.of([a.text, b.text])
  }
}

test "a reason writes two look-alikes so that they can be told apart" (seed: Int) {
  var rng = random.new(seed)
  for _ in 0..20 {
    (a, b) = random_pair(edit rng)
    if a.text == b.text or a.meant == "" or b.meant == "" or are_clear(a, b) { continue }

    reason = refusal_of(as_values(a.text, b.text))
    [_, first, _, second, _] = reason.split('"').list() else panic("it quotes both")
    expect unicode.nfc(first) != unicode.nfc(second)
    expect reason.char_list()
      .all(c => unicode.is_printable(c) and not unicode.is_default_ignorable(c))
  }
}

test "no invisible character or kind of space sets a value apart" {
  set_time_limit(120s)
  for code in 0..=0x10ffff {
    c = Char.of(u32(code)) else continue
    if not c.is_space() and not unicode.is_default_ignorable(c) { continue }

    plain = if c.is_space() { "a b" } else { "ab" }
    expect Plan.new(as_values("a", "{c}")) fails :blank_value("flour")
    expect Plan.new(as_values(plain, "a{c}b ")) fails :lookalike_values("flour", _, _)
  }
}
