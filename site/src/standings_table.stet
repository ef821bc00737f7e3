// The table of a round's areas, with a line in each row from the original score to the adjusted.
import fields
import extra/data_table
import ../../src/results { RoundResults, Standing }
import ./charts { Axis, Legend }
import ./words

data StandingRow {
  id: Text,
  is_mine: Bool,
  rank: Int?,
  team: Text,
  visitor: Text,
  original: Int?,
  adjustment: Int?,
  adjusted: Int?,
}

StandingRow is fields.Fields

fn StandingRow.new(standing: Standing) -> StandingRow {
  StandingRow {
    id: standing.host.id,
    is_mine: standing.host.is_mine,
    rank: standing.rank,
    team: standing.host.name,
    visitor: standing.visitor.name,
    original: standing.scores.map(it => Int(it.original)),
    adjustment: standing.scores.map(it => Int(it.adjusted) - it.original),
    adjusted: standing.scores.map(it => Int(it.adjusted)),
  }
}

pub view StandingsTable(shown: RoundResults) {
  live rows = shown.standings.map(standing => StandingRow(standing))
  live axis = Axis.around(shown.standings
    .filter_map(it => it.scores)
    .flat_map(it => [it.original, it.adjusted]))
  live columns = [
    data_table.column("team", "Area"),
    data_table.column("rank", "Rank", width: 80, numeric: true),
    data_table.column("original", "Original", width: 116, numeric: true),
    data_table.column("adjustment", "Adjustment", width: 116, numeric: true),
    data_table.column("adjusted", "Adjusted", width: 116, numeric: true),
    data_table.column(
      "shift",
      "{@axis.low / 10} to 100 points",
      sortable: false,
      width: 240,
      cell_class: "wide-only",
      has_data: false,
    ),
  ]
  live table = data_table.table(@rows, row => row.id, @columns, is_paged: false)

  <data_table.Table table={@table} label="Standings" class="standings">
    view cell(row, field) {
      match field {
        "team" => <AreaCell row={row} round_id={shown.id}/>
        "original" if row.original is none => <span class="badge warning">"Missed"</span>
        "original" => if row.original is some(score) { "{words.points(score)}" }
        "adjustment" => if row.adjustment is some(change) { "{words.signed_points(change)}" }
        "adjusted" => if row.adjusted is some(score) { <b>{words.points(score)}</b> }
        "shift" => <Shift row={row} axis={@axis}/>
        else => "{@table.cell_text(row, field)}"
      }
    }
  </data_table.Table>
  <div class="wide-only"><Legend/></div>
}

view AreaCell(row: StandingRow, round_id: Str) {
  <span class="area" class.ours={row.is_mine}>
    if row.original is none {
      <span>{row.team}</span>
    } else {
      <a class="row-link" href="/results/{round_id}/{row.id}">{row.team}</a>
    }
    <small>"Visited by {row.visitor}"</small>
  </span>
}

view Shift(row: StandingRow, axis: Axis) {
  (some(original), some(adjusted)) = (row.original, row.adjusted) else return
  (from, to) = (axis.percent(original), axis.percent(adjusted))

  <span class="shift" aria-hidden="true">
    <span class="span" style.left="{min(from, to)}%" style.width="{(to - from).abs()}%"></span>
    <span class="dot original" style.left="{from}%"></span>
    <span class="dot adjusted" style.left="{to}%"></span>
  </span>
}
