// Tables that are written a column at a time, so that each header is beside its cells.
import unicode { Align, format_table }

pub type Column { header: Text, align: Align, cells: List<Text> }

pub fn left(header: Str, take cells: List<Text>) -> Column {
  Column { header, align: :left, cells }
}

pub fn right(header: Str, take cells: List<Text>) -> Column {
  Column { header, align: :right, cells }
}

pub fn lay_out(take columns: List<Column>) -> Text {
  require columns.size > 0 and columns.all(it => it.cells.size == columns[0].cells.size)

  alignments = columns.map(column => column.align)
  var rows = List.filled(1 + columns[0].cells.size, List<Text>())
  for edit row in rows { row.reserve(columns.size) }
  for column in take columns {
    rows[0].push(column.header)
    for at, cell in take column.cells { rows[1 + at].push(cell) }
  }

  format_table(rows, alignments)
}

expect lay_out([right("lot", ["1", "12"]), left("stock", ["Ewe", "Ram"])])
  == "lot  stock\n  1  Ewe\n 12  Ram\n"

expect lay_out([right("lot", []), left("stock", [])]) == "lot  stock\n"
