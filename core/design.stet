// What a user says about an experiment.

pub data Design {
  levels: List<Level>,
  factors: List<Factor>,
  // How many observations each combination of the factors' values has to get, if it's run.
  runs_per_combination: Int,
  // The interactions that matter, each as the names of two or more factors. Main effects always
  // do, so an empty list means those alone. With no list, the tables show every interaction.
  interactions: List<List<Text>>? = none,
  // One in this many of the combinations is run. It takes a list to run fewer than all of them.
  fraction: Int = 1,
}

// A kind of unit, such as an oven or a tray. Two levels cross unless one is within the other.
pub data Level {
  name: Text,
  // How many there are in each enclosing unit, or in all if nothing encloses them.
  count: Int,
  // The levels that it nests in, which have to be listed before it. With several, it nests in
  // their crossing, as a plant does in a row and a column.
  within: List<Text> = [],
}

// Something that the experimenter sets, such as a temperature or a recipe.
pub data Factor {
  name: Text,
  values: List<Text>,
  // The level whose units each get one value. With several, it's applied to their crossing, as in
  // a Latin square.
  applied_to: List<Text>,
  // Keeps each of its units' runs together on the sheet, so that it's set once for each unit. If
  // the units of two such factors cross, only the factor with fewer units can have that.
  is_hard_to_change: Bool = false,
}
