// Lays out a table of goods. Its columns are a code, a name, and then amounts, which are the ones
// that are aligned right.
import extra/term_ui as ui

// If the table is short of room, the names give way and then the codes, but never an amount.
pub fn fitted_columns(
  wanted: [ui.TableColumn],
  rows: [List<Text>],
  width: Size,
) -> List<ui.TableColumn> {
  // The scroll bar and the gaps between columns take a cell each, and so does a name at the least.
  var fitted = copy wanted, spare: Int = width - wanted.size - 1
  for at, column in wanted {
    if column.align is not :right { continue }
    widest = max(column.title.size, rows.map(row => row[at].size).max() else 0)
    fitted[at].width = :fixed(widest)
    spare -= widest
  }

  fitted[0].width = :at_most(max(spare, 0))
  fitted
}
