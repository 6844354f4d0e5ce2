// A plan's tables as text.

import unicode { format_table }
import ./replication { Replication }
import ./strata { Stratum }

pub fn strata_table(strata: [Stratum]) -> Text {
  var rows: List<List<Text>> = [["source", "units", "df"]]
  for stratum in strata {
    rows.push([stratum.name, "{stratum.units}", "{stratum.df}"])
    for effect in stratum.effects {
      note = if effect.is_confounded { " (confounded)" } else { "" }
      rows.push(["  {effect.name()}{note}", "", "{effect.df}"])
    }

    if not stratum.effects.is_empty() { rows.push(["  error", "", "{stratum.error_df}"]) }
  }

  rows.push(["total", "", "{strata.sum(stratum => stratum.df)}"])
  format_table(rows, [:left, :right, :right])
}

pub fn replication_table(replication: [Replication]) -> Text {
  var rows: List<List<Text>> = [["factor", "replicated by", "units per value", "error df"]]
  for each in replication {
    var row: List<Text> = [each.factor, each.stratum, "{each.units_per_value}", "{each.error_df}"]
    match each.verdict {
      :replicated => {}
      :one_unit_per_value => row.push("NO TRUE REPLICATION: one unit per value")
      :no_error_df => row.push("NO TRUE REPLICATION: nothing left for error")
    }

    rows.push(row)
  }

  format_table(rows, [:left, :left, :right, :right])
}
