// What a user says about an experiment, and the reasons why it may be refused.

pub data Design { levels: List<Level> }

// A kind of unit, such as an oven or a tray. Two levels cross unless one is within the other.
pub data Level {
  name: Text,
  // How many there are in each enclosing unit, or in all if nothing encloses them.
  count: Int,
  // The levels that it nests in, which have to be listed before it. With several, it nests in
  // their crossing, as a plant does in a row and a column.
  within: List<Text> = [],
}

pub type Problem =
  | no_levels
  | blank_name
  | duplicate_name(Text)
  | no_units(level: Text)
  | unknown_parent(level: Text, parent: Text)
  | too_many_runs

Problem is Shown {
  fn text(self) -> Text {
    match self {
      :no_levels => "the design has no levels of units"
      :blank_name => "a name is blank"
      :duplicate_name(name) => "the name {name} is already in use"
      :no_units(level) => "the count of {level} has to be at least 1"
      :unknown_parent(level, parent) =>
        "{level} is within {parent}, which isn't a level that's listed before it"
      :too_many_runs => "the design has more runs than a list can hold"
    }
  }
}

// Checks that names can be told apart.
pub fn check_names(names: [Text]) {
  var seen = Set<Text>()
  for name in names {
    if name.is_blank() { fail Problem.blank_name }
    if not seen.add(name) { fail Problem.duplicate_name(name) }
  }
}
