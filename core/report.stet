// A plan's tables as text.

import unicode { Align, format_table }
import ./replication { Replication }
import ./strata { Stratum }

// The lines that the report adds to the design's own, whose labels no level or factor may share.
pub const error_label = "error"
pub const total_label = "total"

pub fn strata_table(strata: [Stratum], has_list: Bool) -> Text {
  var rows: List<List<Text>> = [["source", "units", "df"]]
  if has_list { rows[0].push("pooled") }
  for stratum in strata {
    rows.push([stratum.name, "{stratum.units}", "{stratum.df}"])
    for effect in stratum.effects {
      note = if effect.is_confounded { " (confounded)" } else { "" }
      rows.push(["  {effect.name()}{note}", "", "{effect.df}"])
    }

    if has_list {
      rows.push(["  {error_label}", "", "{stratum.error_df}", "{stratum.pooled_df}"])
    } else if not stratum.effects.is_empty() {
      rows.push(["  {error_label}", "", "{stratum.error_df}"])
    }
  }

  rows.push([total_label, "", "{strata.sum(stratum => stratum.df)}"])
  format_table(rows, [:left, :right, :right, :right])
}

pub fn replication_table(replication: [Replication], has_list: Bool) -> Text {
  var rows: List<List<Text>> = [["factor", "replicated by", "units per value", "error df"]]
  var alignments: List<Align> = [:left, :left, :right, :right]
  if has_list {
    rows[0].push("pooled")
    alignments.push(:right)
  }

  for each in replication {
    var row: List<Text> = [each.factor, each.stratum, "{each.units_per_value}", "{each.error_df}"]
    if has_list { row.push("{each.pooled_df}") }
    match each.verdict {
      :replicated => {}
      :one_unit_per_value => row.push("NO TRUE REPLICATION: one unit per value")
      :no_error_df => row.push("NO TRUE REPLICATION: nothing left for error")
    }

    rows.push(row)
  }

  format_table(rows, alignments)
}

pub fn alias_table(strata: [Stratum]) -> Text {
  var rows: List<List<Text>> = [["effect", "aliases"]]
  for stratum in strata {
    for effect in stratum.effects {
      names = effect.aliases.map(pair => pair.join(" × "))
      rows.push([effect.name(), if names.is_empty() { "none" } else { names.join(", ") }])
    }
  }

  format_table(rows, [])
}
