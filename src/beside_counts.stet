// Takes the statistics out of a table with counted cells, so that nothing is inferred from them.
// Those of `items.statistic_rows` stay in the grid, and are only kept out of the totals.
import ./entry { Entry }
import ./grid { Grid, Row }
import ./labels

// `has_counts` says which columns have counted cells.
pub fn remove_statistics(edit table: Grid, has_counts: [Bool]) {
  columns = table.all_columns()
    .filter(column => not has_counts[column] and labels.names_an_inference(table.headings[column]))

  var kept = List<Row>(), statistics = List<Row>()
  for at, row in table.rows {
    if row.kind is not :figures or not labels.names_a_summary(row.label) {
      kept.push(without(row, columns))
      continue
    }

    // Rows that are indented under a statistic mustn't seem to be under the row before it.
    statistics.push(row)
    next =
      table.rows[at + 1..].first_where(other => other.kind is :figures | :heading) else continue
    if not next.label.is_empty() and next.indent > row.indent {
      kept.push(without(row, table.all_columns()))
    }
  }

  table.rows = kept
  table.header_figures.retain(each => not columns.has(each.column))
  table.removed_rows = statistics
  table.removed_columns = columns
}

// A row with no other figure, such as "Smoking" with its P value, only heads a section.
fn without(take row: Row, columns: [Size]) -> Row {
  for column in columns { row.entries[column] = Entry.blank }
  if row.kind is :figures and row.entries.all(each => each is :blank) {
    row.kind = if row.label.is_empty() { :gap } else { :heading }
  }

  row
}
