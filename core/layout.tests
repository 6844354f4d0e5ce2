import ./design as description { Design }
import ./factors { apply_factors }
import ./search/choosing { layout_without_list }
import ../tests/helpers { baking, design, factor, level }

// Writes each observation as its factors' value indexes, and ends a line after each `width` of
// them.
fn picture(request: Design, width: Int, max_dead_ends: Int = 100) -> List<Text> {
  structure = Structure.new(request.levels, Int.max_value())
  factors = apply_factors(structure, request.factors)
  layout = layout_without_list(structure, factors, max_dead_ends)
  all_levels = List.filled_by(request.levels.size, at => at)
  cells = List.filled_by(structure.run_count, run => {
    positions = structure.positions_of(all_levels, run)
    List.filled_by(factors.size, at => "{layout.value_at(at, positions)}").join("")
  })

  cells.chunks(width).map(line => line.join(" "))
}

fn squares(size: Size, count: Size) -> Design {
  factors = List.filled_by(count, at => factor("f{at}", size, "row column"))
  design([level("row", size), level("column", size)], factors, 1)
}

test "each oven has one heat and every recipe" {
  expect picture(baking(4), 3) == ["00 01 02", "10 11 12", "00 01 02", "10 11 12"]
}

test "a factor on a crossing makes a Latin square" {
  expect picture(squares(3, 1), 3) == ["0 1 2", "1 2 0", "2 0 1"]
}

test "two factors on a crossing make a Graeco-Latin square" {
  size = each(3, 4, 5, 7, 8, 9)
  rows = picture(squares(size, 2), size).map(line => line.words().map(cell => "{cell}"))
  expect Set.of(rows.flatten()).size == size * size
  for line in 0..size {
    for at in 0..2 {
      expect Set.of(rows[line].map(cell => cell[at])).size == size
      expect Set.of(rows.map(row => row[line][at])).size == size
    }
  }
}

test "there's no Graeco-Latin square of size 2 or 6" {
  expect picture(squares(each(2, 6), 2), 1) fails :no_layout(["f0", "f1"])
}

test "a search that's cut short doesn't say that there's no layout" {
  expect picture(squares(8, 2), 1, max_dead_ends: 0) fails :search_gave_up(0)
}

test "blocks that are too small split the combinations by their highest interaction" {
  factors = [factor("a", 2, "plot"), factor("b", 2, "plot"), factor("c", 2, "plot")]
  expect picture(design([level("block", 2), level("plot", 4, "block")], factors, 1), 4)
    == ["000 101 011 110", "001 100 010 111"]
}

test "a dead end isn't met again for each way to arrange the factors before it" {
  levels = [
    level("block", 16),
    level("plot", 16, "block"),
    level("row", 2, "plot"),
    level("column", 2, "plot"),
  ]
  factors = List.filled_by(10, at => factor("f{at}", 2, if at < 8 { "plot" } else { "row column" }))
  expect picture(design(levels, factors, 1), 1, max_dead_ends: 500) fails :no_layout(_)
}
