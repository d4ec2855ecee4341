// A flock's table, with a row for each hen. The notebook and the stud book each have one.
import fields
import extra/data_table { Column }
import ./influence { Reading }
import ./names { hen_name, names_in }
import ./seating { HenId, all_hens }
import ./wording { signed_tenths }

pub data Row { hen: HenId, name: Text, eggs: Int, influence: Int?, worth: Int? }
pub Row is fields.Fields

pub fn rows_of(generation: Int, egg_counts: [Int], readings: [Reading]) -> List<Row> {
  all_hens().map(hen => {
    measure = readings[hen].measure()
    Row {
      hen,
      name: hen_name(generation, hen),
      eggs: egg_counts[hen],
      influence: measure.map(it => it.influence.tenths),
      worth: measure?.worth(),
    }
  })
}

pub fn cant_tell_apart_from(generation: Int, others: [HenId]) -> Text {
  "Can’t tell apart from {names_in(generation, others)}"
}

// This draws the Worth cells, and its caller draws the others.
pub view HenTable(
  rows: List<Row>,
  columns: [Column],
  label: Str,
  other_cell: view(Row, Text),
  ...div,
) {
  live table = data_table.table(rows, row => row.name, columns)

  <data_table.Table table={@table} label={label} class="hen-table" cards={false} ...>
    view cell(row, field) {
      if field == "worth" {
        <span class="worth">{row.worth.map(it => signed_tenths(it)) else "?"}</span>
      } else {
        other_cell(row, field)
      }
    }
  </data_table.Table>
}
