// The table of degrees of freedom.

import ./structure { Structure }

// The comparisons that are available among one kind of unit.
pub data Stratum {
  // A level, such as "tray", or a crossing of levels, such as "row × column".
  name: Text,
  // How many such units the whole experiment has.
  units: Int,
  df: Int,
}

// Lists the strata, with each one after those of the units that enclose it.
pub fn strata_of(structure: Structure) -> List<Stratum> {
  claim result.sum(stratum => stratum.df) == structure.run_count - 1

  var entries = structure.degrees_of_freedom().entry_list()
  entries.sort_by(entry => (entry.key.size, entry.key[..]))
  entries.map(entry => Stratum {
    name: structure.name_of(entry.key),
    units: structure.unit_count(entry.key),
    df: entry.value,
  })
}
